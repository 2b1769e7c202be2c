# Notes

## Open questions for the owner
The brief is silent on these. Each says what the app does for now.

1. **Closer than whom?** A new relative is compared with those who decide each arrangement. If a widow authorized the cremation and left the flowers to a brother, adding a son suspends the flowers and not the cremation.
2. **A majority of whom?** Of the closest relatives who haven't stepped aside and aren't recorded as unreachable. So if two of three children can't be reached, the third decides alone. Some laws count all three.
3. **When is someone unreachable?** As soon as staff say so, with a note of what they tried. There's no waiting period.
4. **What ends a suspension?** A majority of whoever is now entitled. If the closer relative steps aside, the earlier consents count again without being asked for anew.
5. **Can two kinds of relationship share a rank?** No. To put them level, make them one kind, such as "Spouse or civil partner".
6. **How long are files kept?** For good. Nothing deletes a family or its history.
7. **May staff move a relative up?** Yes, even one who has answered, since a closer relative should take over at once. So if a niece has consented, making her the agent authorizes it over a widow's objection, as listing a new agent who consents would. The director sees the objection before carrying it out. Moving someone down takes a director, as removing them does, even to mend a slip.
8. **Do answers stand when a director corrects the deceased, or renames a relative?** Yes, since the app can't tell a typing mistake from another person. The alternative is to ask everyone again after each such correction.
9. **Should an earlier objection show on the record?** Only one that still stands does. It's left in the history alone if a director removes the objector, if staff set it to "No answer yet", or if they withdraw the arrangement and add it again. After the last two, the objector can be recorded as unreachable, and a cremation goes ahead with no sign on the record that they were against it. The alternative is to show the director every earlier objection, and print it.

## Rules that must always hold
### Who may see and do what
- A visitor, or someone who has joined and is still waiting to be let in, sees nothing of any family and changes nothing.
- Staff see every family. They open files, list relatives, add and withdraw arrangements, and record answers.
- A director does all that too. Only a director ranks the kinds of relationship, removes a relative or moves one down the ranking, marks an arrangement as carried out, and manages accounts.

### Who decides
- A lower-ranking relative never decides while a higher-ranking one is available and willing. Someone who objects, or who hasn't answered yet, is still available and willing to decide.
- An objection stands if its maker can't be reached afterwards. "Can't be reached" is refused in its place.
- Someone who has been found is available for everything. Any answer but "Can't be reached" puts them back to "No answer yet" on each open arrangement that had them down as unreachable.
- Each person counts once. Nobody is listed twice in a family, a new answer replaces their last, and someone who is related in two ways counts at the closer one.
- An arrangement is authorized only while more than half of those entitled consent. A tie isn't a majority, and silence isn't consent.
- Adding a closer relative suspends every authorization not yet carried out, whatever the director's screen shows.

### The record
- Nothing is marked as carried out unless it's authorized at that moment, by the very people that the director was shown.
- Carrying out fixes the names relied on. Nothing that happens later changes them.
- Nobody's answer is moved to something that they weren't asked: an arrangement can't be reworded once it has an answer, and only a director can then change the deceased's name or date of death.
- An answer changes only when staff record one, for that relative and that arrangement, or when a relative who couldn't be reached is found.
- Every change to a family is written in its history, under the name of whoever made it, and the history is never changed.

## Other rules that a user would notice
- One death has one file: a second with the same name and date of death is refused. The date can't be in the future.
- Two names are the same if they differ only in capitals, accents, spacing, punctuation or invisible characters. Namesakes need a middle name or a suffix. The app can't tell that "Bob" is "Robert".
- A file from the first release may list someone twice, as "Bob" and "(Bob)". Both show, and an arrangement may look ready, but nothing in that file can be carried out until one is removed or renamed.
- A new book starts with a common ranking. A new kind goes last, and a kind can't be removed while anyone is listed under it.
- A family can't have two open arrangements of the same name. A withdrawn one stays in the book, and can't be reopened.
- A planned date isn't part of what relatives agree to, so it can always move. It can't be set before the death, though correcting the date of death doesn't move it. One that has passed is pointed out, and stops nothing.
- An answer is about one arrangement, though staff can record it for several at once. Someone who stepped aside, or couldn't be reached, is asked again about a new arrangement.
- If an earlier release has someone down as unreachable although they've since answered something else, that stays until their next answer.
- A relative who is further in line can answer, and that counts as soon as the decision reaches them.
- Only a director can rename a relative who has answered. Someone who is removed and listed again starts with no answers.
- Any change that takes an arrangement's majority away suspends it: a closer or an equal relative, a changed answer, a removal or a new ranking. The arrangement says which change, until it's authorized again.
- A new ranking applies at once to every arrangement that's still open.
- An arrangement is shown as opposed once at least half of those entitled object.
- The record of what's been carried out also lists whoever else was entitled, who was passed over, and any objection from further in line.
