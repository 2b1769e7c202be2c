# Notes

## Open questions for the owner
Each says what the app does for now.

1. **Should an objection to another open arrangement show too?** It doesn't until that one is withdrawn. So staff can leave an opposed Cremation open, add Direct cremation, and record the objector as unreachable about that. The director sees the opposed one in the file, but not in the last look or on the record.
2. **May a blank name be corrected on an arrangement that has an answer?** No, since that would reword it. Withdraw it and add another.

## Rules that must always hold
### Who may see and do what
- A visitor, or someone who has joined and is still waiting to be let in, sees nothing of any family and changes nothing.
- Staff see every family. They open files, list relatives, add and withdraw arrangements, and record answers.
- A director does all that too. Only a director ranks the kinds of relationship, removes a relative or moves one down the ranking, marks an arrangement as carried out, and manages accounts.

### Who decides
- A lower-ranking relative never decides while a higher-ranking one is available and willing. Someone who objects, or who hasn't answered yet, is still available and willing to decide.
- An objection stands if its maker can't be reached afterwards. "Can't be reached" is refused in its place.
- Someone who has been found is available for everything. Any answer but "Can't be reached" puts them back to "No answer yet" on each open arrangement that had them down as unreachable.
- Each person counts once. Nobody is listed twice in a family, a new answer replaces their last, and someone who is related in two ways counts at the closer one.
- An arrangement is authorized only while more than half of those entitled consent. They are the closest relatives who haven't stepped aside and aren't recorded as unreachable, so if two of three children can't be reached, the third decides alone. A tie isn't a majority, and silence isn't consent.
- Adding a closer relative suspends every authorization not yet carried out, whatever the director's screen shows. A new relative is compared with those who decide each arrangement: if a widow authorized the cremation and left the flowers to a brother, adding a son suspends only the flowers.
- An earlier objection never changes who decides, or whether there's a majority.

### The record
- Nothing is marked as carried out unless it's authorized at that moment, by the very people that the director was shown.
- Nothing is carried out without the director being shown, and the record printing, each objection made to it or to a withdrawn arrangement in that family. README.md gives the limit for older books.
- Carrying out fixes the names relied on and the earlier objections, and is refused if those differ from what the director was shown. Nothing that happens later changes the record.
- Nobody's answer is moved to something that they weren't asked: an arrangement can't be reworded once it has an answer, and only a director can then change the deceased's name or date of death.
- An answer changes only when staff record one, for that relative and that arrangement, or when a relative who couldn't be reached is found.
- A new or changed name has at least one visible letter or digit, in any script. That goes for the deceased, a relative, an arrangement, a kind of relationship and an account.
- Every change to a family is written in its history, under the name of whoever made it, and the history is never changed.

## Other rules that a user would notice
- An arrangement's earlier objections are each one to it that was replaced by another kind of answer or whose maker was removed, and each one, standing or earlier, to any withdrawn arrangement in that family. One that's recorded again as an objection still stands, with the newer note.
- They show on an open arrangement, in the last look and on the record, each once and oldest first. Those that were recorded together go in the order of their arrangements. With none, there's no heading.
- Each gives the relative's name and relationship, as listed now or as last listed, what they objected to, and what first ended it. The objection and its ending each have their note, and who recorded them and when.
- A blank name that's already saved still shows and can be corrected, and blocks no other change, not even carrying out. A director corrects an account's under People, which is the only way to rename one that's in use.
- Files are kept for good. Nothing deletes a family or its history.
- One death has one file: a second with the same name and date of death is refused. The date can't be in the future.
- Two names are the same if they differ only in capitals, accents, spacing, punctuation or invisible characters. Namesakes need a middle name or a suffix. The app can't tell that "Bob" is "Robert".
- A file from the first release may list someone twice, as "Bob" and "(Bob)". Both show, and an arrangement may look ready, but nothing in that file can be carried out until one is removed or renamed.
- A new book starts with a common ranking. A new kind goes last, and a kind can't be removed while anyone is listed under it.
- Two kinds of relationship can't share a rank. To put them level, make them one kind, such as "Spouse or civil partner".
- A family can't have two open arrangements of the same name. A withdrawn one stays in the book, and can't be reopened.
- A planned date isn't part of what relatives agree to, so it can always move. It can't be set before the death, though correcting the date of death doesn't move it. One that has passed is pointed out, and stops nothing.
- An answer is about one arrangement, though staff can record it for several at once. Someone who stepped aside, or couldn't be reached, is asked again about a new arrangement.
- Someone is unreachable as soon as staff say so, with a note of what they tried. There's no waiting period.
- If an earlier release has someone down as unreachable although they've since answered something else, that stays until their next answer.
- A relative who is further in line can answer, and that counts as soon as the decision reaches them.
- Only a director can rename a relative who has answered. Someone who is removed and listed again starts with no answers.
- Answers stand when a director corrects the deceased or renames a relative.
- Staff may move a relative up, even one who has answered. So if a niece has consented, making her the agent authorizes it over a widow's objection, which the director sees before carrying it out. Moving someone down takes a director, even to mend a slip.
- Any change that takes an arrangement's majority away suspends it: a closer or an equal relative, a changed answer, a removal or a new ranking. The arrangement says which change, until it's authorized again.
- A majority of whoever is now entitled ends a suspension. If the closer relative steps aside, the earlier consents count again without being asked for anew.
- A new ranking applies at once to every arrangement that's still open.
- An arrangement is shown as opposed once at least half of those entitled object.
- The record of what's been carried out also lists whoever else was entitled, who was passed over, and any objection from further in line.
