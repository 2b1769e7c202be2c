# Notes

## Open questions for the owner
None.

## Rules that must always hold
### Who may see and do what
- A visitor, or someone who has joined and is still waiting to be let in, sees nothing of any family and changes nothing.
- Staff see every family. They open files, list relatives, add and withdraw arrangements, record answers, and log attempts to reach a relative.
- A director does all that too. Only a director ranks the kinds of relationship, sets the standard for a search, passes a relative over, removes a relative or moves one down the ranking, marks an arrangement as carried out, and manages accounts.

### Who decides
- A lower-ranking relative never decides while a higher-ranking one is available and willing. Someone who objects, or who hasn't answered yet, is still available and willing to decide.
- Nobody loses their say as unreachable unless a director passed them over, either on a search that met the standard at that moment, or early for that one arrangement. "Can't be reached" is refused as an answer, and a search alone takes nobody's place away. One that an earlier release saved counts for its own arrangement.
- A failed attempt joins a search just when it was made after that relative was last reached, however late it's written up. That goes by their present listing. README.md gives the limit for older books.
- An attempt made in the minute that the screen asks for is late enough.
- Passing over never sets aside a consent, an objection or a stepping aside.
- Nobody stays passed over as unreachable on an open arrangement once they've been reached. An attempt that reaches them, or any answer, even "No answer yet", ends their search, every passing over and each saved "Can't be reached", whenever that attempt was made.
- Each person counts once. Nobody is listed twice in a family, a new answer replaces their last, and someone who is related in two ways counts at the closer one.
- Names that differ only in symbols or invisible characters are one person's, who counts once.
- An arrangement is authorized only while more than half of those entitled consent. They are the closest relatives who haven't stepped aside and don't count as unreachable, so if two of three children are passed over, the third decides alone. A tie isn't a majority, and silence isn't consent.
- Adding a closer relative suspends every authorization not yet carried out, whatever the director's screen shows. A new relative is compared with those who decide each arrangement: if a widow authorized the cremation and left the flowers to a brother, adding a son suspends only the flowers.
- An earlier objection never changes who decides, or whether there's a majority.

### The record
- Nothing is marked as carried out unless it's authorized at that moment, by the very people that the director was shown.
- Nothing is carried out without the director being shown, and the record printing, each objection made to it or to a withdrawn arrangement in that family. README.md gives the limit for older books.
- Nobody is passed over without the director being shown their name, their search, and every objection that they've made in that family, standing or earlier. It's refused if those have changed since.
- Carrying out fixes the names relied on, the earlier objections and the grounds for each passing over, and is refused if those differ from what the director was shown. Nothing that happens later changes the record or its searches.
- Nobody's answer is moved to something that they weren't asked: an arrangement can't be reworded once it has an answer, and only a director can then change the deceased's name or date of death. Nor can it be reworded once someone has been passed over early for it, even after they've been reached.
- Once any attempt has been logged in a family, only a director changes the deceased's name or date of death, even if that relative has since been reached or removed.
- An answer changes only when staff record one, for that relative and that arrangement, or when reaching them turns a saved "Can't be reached" into "No answer yet".
- No attempt is dated later than it was logged, or more than 168 hours earlier.
- An attempt never changes, and always shows who logged it and when they really did.
- A new or changed name has at least one visible letter or digit, in any script. That goes for the deceased, a relative, an arrangement, a kind of relationship and an account.
- Every change to a family is written in its history, under the name of whoever made it, and the history is never changed.

## Other rules that a user would notice
- An arrangement's earlier objections are each one to it that was replaced by another kind of answer or whose maker was removed, and each one, standing or earlier, to any withdrawn arrangement in that family. One that's recorded again as an objection still stands, with the newer note.
- An objection to another arrangement that's still open isn't among them. It shows there only if its maker has been passed over, wherever their search is given.
- The last look opens at its top, whatever it holds, so the director passes every name and objection on the way to its button. So does the look before passing someone over.
- Earlier objections show on an open arrangement, in the last look and on the record, each once and oldest first. Those that were recorded together go in the order of their arrangements. With none, there's no heading.
- Each gives the relative's name and relationship, as listed now or as last listed, what they objected to, and what first ended it. The objection and its ending each have their note, and who recorded them and when.
- A blank name that's already saved still shows and can be corrected, and blocks no other change, not even carrying out. But two such names, as "?" and "??", are the same name, so two relatives who have them do block that. A director corrects an account's under People, which is the only way to rename one that's in use. An arrangement's can't be corrected once its wording is fixed, so withdraw it and add another.
- Files are kept for good. Nothing deletes a family or its history.
- One death has one file: a second with the same name and date of death is refused.
- A new or changed date of death is refused if it's after today, in the time zone that the sender's screen shows. A date that's left as it was blocks no other change to the file.
- Wherever names are compared, only letters and digits tell them apart, with marks such as Hindi's vowels and the voicing of kana. Capitals, accents, spacing, punctuation, symbols and invisible characters never do, and a musical note's stem and flags are part of that symbol. Namesakes need a middle name or a suffix. The app can't tell that "Bob" is "Robert".
- An older book may have two relatives, open arrangements, kinds of relationship or files for one day whose names are now the same, as "Bob" and "Bob ♥" are. Both show, and the pair blocks no change that leaves both names alone. But while two such relatives are listed, nothing in their file can be carried out, even if it looks ready, until one is removed or renamed.
- A new book starts with a common ranking. A new kind goes last, and a kind can't be removed while anyone is listed under it.
- Two kinds of relationship can't share a rank. To put them level, make them one kind, such as "Spouse or civil partner".
- A family can't have two open arrangements of the same name. A withdrawn one stays in the book, and can't be reopened.
- A planned date isn't part of what relatives agree to, so it can always move. It can't be set before the death, though correcting the date of death doesn't move it. One that has passed is pointed out, and stops nothing.
- An answer is about one arrangement, though staff can record it for several at once. Someone who stepped aside, or was only passed over early, is asked again about a new arrangement.
- An attempt has a means (phone, message, letter or visit), a note, and whether they were reached. The note can't be empty or only spaces, though one of invisible characters is accepted. It needs no open arrangement. It's refused if the relative was renamed while the form was open.
- Whoever logs an attempt may say when it was made, to the minute, in the time zone that their screen shows. Left empty, that's now, and those that earlier releases saved count as made when they were logged. A time that the clocks repeat is taken the first time, even if a search asks for the second, and one that they skip moves forward.
- An attempt is refused if it was made in the future, more than 168 hours ago, or on a day before the death in that time zone. The last goes for an empty time too. Correcting the date of death afterwards leaves the attempts as they are.
- Where a time was given, the attempt shows that as well as who logged it and when, wherever it appears, including the notice of a suspension that it caused.
- Attempts are listed in the order that they were made, and those made in the same minute in the order that they were logged. The history stays in the order of logging.
- A relative's search is their failed attempts since they were last reached. They're reached when an attempt that reaches them is made, or when staff record any answer of theirs but "Can't be reached", and at no other time. That holds even if an earlier release saved "Can't be reached" over the answer. Reaching someone ends their search whole, whenever that happened: if it's written up late, the failed attempts that were made after it and are already logged go too, with every passing over.
- A failed attempt that's written up after the relative was reached, but whose given time is in that minute or earlier, goes in the history alone, which says why.
- The file shows what each search lacks, or that it's complete, and so does the first screen for those entitled. Waiting completes nothing: it takes an attempt late enough.
- The standard starts at 3 attempts, by 2 different means, with the earliest and the latest made at least 48 hours apart. It can be 1–10 attempts, 1–4 means and 0–720 hours. A new one applies at once to every search, and undoes no passing over.
- The standard's hours are counted between the minutes that the screens show, for searches under way too. The limit of 168 hours is measured to the second.
- Passing over takes a reason. In full, it covers each open arrangement in that family and those added later. Early, it takes one failed attempt, and covers one open arrangement on which they haven't consented, objected or stepped aside. That's refused if the arrangement was reworded while the form was open.
- Nobody is passed over again where they already are, except in full after early. Open arrangements then give the full one.
- For each relative who is passed over, the arrangement, the last look and the record give their search's attempts, their objections oldest first, the reason, who decided and when, and whether it was early. Failed attempts that are logged after the decision are included until it's carried out. For someone who is also further in line, only the arrangement gives those: the last look and the printed record name them only for an objection to it or to a withdrawn one.
- A saved "Can't be reached" is marked "No search on record", on its arrangement and on any new record, unless a director has since passed them over there. Records that were already fixed have no such mark, and a new one leaves it out for someone further in line.
- If an earlier release has someone down as unreachable although they've since answered something else, that stays until they're next reached.
- A relative who is further in line can answer, and that counts as soon as the decision reaches them.
- Only a director can rename a relative who has answered, or who has ever had an attempt logged. Someone who is removed and listed again starts with no answers and no attempts, counts as never reached, and isn't passed over. If it's under the same name, passing them over still shows the objections from their first listing. Under another name, the app can't tell.
- Answers stand when a director corrects the deceased or renames a relative.
- Staff may move a relative up, even one who has answered. So if a niece has consented, making her the agent authorizes it over a widow's objection, which the director sees before carrying it out. Moving someone down takes a director, even to mend a slip.
- Any change that takes an arrangement's majority away suspends it: a closer or an equal relative, a changed answer, reaching someone, a passing over, a removal or a new ranking. The arrangement says which change, until it's authorized again.
- A majority of whoever is now entitled ends a suspension. If the closer relative steps aside, the earlier consents count again without being asked for anew.
- A new ranking applies at once to every arrangement that's still open.
- An arrangement is shown as opposed once at least half of those entitled object.
- The record of what's been carried out also lists whoever else was entitled, who was passed over and isn't further in line, and any objection from further in line. It doesn't name a relative who was removed, unless they had objected to it or to a withdrawn arrangement.
