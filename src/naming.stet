// What a new or changed name needs.
