// The objections that no longer stand, which a director has to know of before carrying out.
