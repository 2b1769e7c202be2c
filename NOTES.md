# Notes

README.md has the app's limits, and all that concerns only older books.

## Rules that must always hold
### Who may see and do what
- A visitor, or someone who has joined and is still waiting to be let in, sees nothing of any family and changes nothing.
- Staff see every family. They open files, list relatives, add and withdraw arrangements, record answers, and log attempts to reach a relative.
- A director does all that too. Only a director ranks the kinds of relationship, sets the standard for a search, passes a relative over, removes a relative or moves one down the ranking, marks an arrangement as carried out, and manages accounts.
- Once anyone in a family has answered or had an attempt logged, only a director changes the deceased's name or date of death, even if that relative has since been reached or removed. Only a director renames a relative who has answered or has ever had an attempt logged.

### Who decides
- A lower-ranking relative never decides while a higher-ranking one is available and willing. Someone who objects, or who hasn't answered yet, is still available and willing to decide.
- An arrangement is authorized only while more than half of those entitled consent. They are the closest relatives who haven't stepped aside and don't count as unreachable, so if two of three children are passed over, the third decides alone. A tie isn't a majority, silence isn't consent, and an earlier objection changes neither who decides nor the count.
- Each person counts once. Nobody is listed twice in a family, a new answer replaces their last, and someone who is related in two ways counts at the closer one.
- Adding a closer relative suspends every authorization not yet carried out, whatever the director's screen shows. A new relative is compared with those who decide each arrangement: if a widow authorized the cremation and left the flowers to a brother, adding a son suspends only the flowers.
- An answer changes only when staff record one, for that relative and that arrangement. README.md gives the one exception, in an older book.
- Nobody's answer is moved to something that they weren't asked. An arrangement can't be reworded once it has an answer, or once someone has been passed over early for it, even after they've been reached.

### Names
- Wherever names are compared, only letters and digits tell them apart, with marks such as Hindi's vowels and the voicing of kana. Capitals, accents, spacing, punctuation, symbols and invisible characters never do, and a musical note's stem and flags are part of that symbol. Names that differ only in those are one person's, so namesakes need a middle name or a suffix.
- A new or changed name has at least one visible letter or digit, in any script. That goes for the deceased, a relative, an arrangement, a kind of relationship and an account.

### Searches
- Nobody loses their say as unreachable unless a director passed them over, either on a search that met the standard at that moment, or early for that one arrangement. "Can't be reached" is refused as an answer, and a search alone takes nobody's place away.
- Passing over never sets aside a consent, an objection or a stepping aside.
- Nobody is passed over without the director being shown their name, their search, and every objection that they've made in that family, standing or earlier. It's refused if those have changed since.
- A relative is reached when an attempt that reaches them is made, or when staff record any answer of theirs, even "No answer yet", and at no other time. That ends their search whole and every passing over, so nobody stays passed over on an open arrangement once they've been reached. It does so however late it's written up, even if failed attempts that were made after it are already logged.
- A failed attempt joins a search just when it was made after that relative was last reached under their present listing, however late it's written up. One whose given time is in the minute that they were reached, or earlier, goes in the history alone, which says why.
- A search's hours are counted between the minutes that the screens show, so an attempt made in the minute that the screen asks for is late enough.
- No attempt is dated later than it was logged, or more than 168 hours earlier, to the second.
- An attempt never changes. Wherever it appears, including the notice of a suspension that it caused, it shows who logged it and when they really did, as well as any time that they gave.

### The record
- Nothing is marked as carried out unless it's authorized at that moment, by the very people that the director was shown.
- Nothing is carried out without the director being shown, and the record printing, each objection made to it or to a withdrawn arrangement in that family.
- Carrying out fixes the names relied on, the earlier objections and the grounds for each passing over, and is refused if those differ from what the director was shown. Nothing that happens later changes the record or its searches.
- Every change to a family is written in its history, in the order of the changes and under the name of whoever made it. The history is never changed, and nothing deletes a file.

## Other rules that a user would notice
### Files and the ranking
- One death has one file: a second with the same name and date of death is refused.
- A new or changed date of death is refused if it's after today, in the time zone that the sender's screen shows. A date that's left as it was blocks no other change to the file.
- Correcting the deceased or renaming a relative leaves the answers, the attempts and the planned dates as they are.
- Staff may move a relative up, even one who has answered. So if a niece has consented, making her the agent authorizes it over a widow's objection, which the director sees before carrying it out.
- Someone who is removed and listed again starts with no answers and no attempts, and isn't passed over. If it's under the same name, passing them over still shows the objections from their first listing.
- A new book starts with a common ranking, and a new ranking applies at once to every open arrangement. A new kind of relationship goes last, and a kind can't be removed while anyone is listed under it.
- Two kinds can't share a rank. To put them level, make them one kind, such as "Spouse or civil partner".

### Arrangements and answers
- A family can't have two open arrangements of the same name. A withdrawn one stays in the book, and can't be reopened.
- A planned date isn't part of what relatives agree to, so it can always move, though not to before the death. One that has passed is pointed out, and stops nothing.
- An answer is about one arrangement, though staff can record it for several at once. Someone who stepped aside, or was only passed over early, is asked again about a new arrangement.
- A relative who is further in line can answer, and that counts as soon as the decision reaches them.
- An arrangement is shown as opposed once at least half of those entitled object.
- Any change that takes an arrangement's majority away suspends it: a closer or an equal relative, a changed answer, reaching someone, a passing over, a removal or a new ranking. The arrangement says which change, until a majority of whoever is then entitled ends the suspension. If the closer relative steps aside, the earlier consents count again without being asked for anew.

### Attempts and passing over
- An attempt has a means (phone, message, letter or visit), a note that isn't empty or only spaces, and whether they were reached. It needs no open arrangement. It's refused if the relative was renamed while the form was open.
- Whoever logs an attempt may say when it was made, to the minute, in the time zone that their screen shows. Left empty, that's now. Either way, it's refused if that's on a day before the death in that zone. A time that the clocks repeat is taken the first time, even if a search asks for the second, and one that they skip moves forward.
- A search lists its attempts in the order that they were made, and those made in the same minute in the order that they were logged.
- The file shows what each search lacks, or that it's complete, and so does the first screen for those entitled. Waiting completes nothing: it takes an attempt late enough.
- The standard starts at 3 attempts, by 2 different means, with the earliest and the latest made at least 48 hours apart. It can be 1–10 attempts, 1–4 means and 0–720 hours. A new one applies at once to every search, and undoes no passing over.
- Passing over takes a reason. In full, it covers each open arrangement in that family and those added later. Early, it takes one failed attempt, and covers one open arrangement on which they haven't consented, objected or stepped aside. That's refused if the arrangement was reworded while the form was open.
- Nobody is passed over again where they already are, except in full after early. Open arrangements then give the full one.

### What the director is shown
- The last look opens at its top, whatever it holds, so the director passes every name and objection on the way to its button. So does the look before passing someone over.
- Beside those relied on, the record lists whoever else was entitled, whoever stepped aside or was passed over and isn't further in line, and any objection from further in line.
- For each relative who is passed over, the arrangement gives their search's attempts, their objections oldest first, the reason, who decided and when, and whether it was early. So do the last look and the record, unless they're also further in line. Failed attempts that are logged after the decision are included until it's carried out.
- An arrangement's earlier objections are each one to it that was replaced by another kind of answer or whose maker was removed, and each one, standing or earlier, to any withdrawn arrangement in that family. One that's recorded again as an objection still stands, with the newer note. An objection to another arrangement that's still open shows only with its maker's search, if they've been passed over.
- Earlier objections show on an open arrangement, in the last look and on the record, each once and oldest first. Those that were recorded together go in the order of their arrangements. With none, there's no heading.
- Each earlier objection gives the relative's name and relationship, as listed now or as last listed, what they objected to, and what first ended it. The objection and its ending each have their note, and who recorded them and when.
