# Reviews

Bugs 1, 2, 3, 5 and 6 have since been mended, and so has the search that lacked an attempt that it had. So has bug 7, except that "?" and "??" still block carrying out. The other findings stand.

## 2027-01-08, at 6479c97

Four bugs. The second and third need a book that was saved while "Can't be reached" was still an answer. Apart from the first, the examples start from Walter Hale's file, with Mary Hale (spouse), three children, an open Cremation to which two of them consent, and the starting standard.

### Bugs, worst first

**1. One person can be listed twice, and carry a cremation on their two consents.**
- Input: a family has two children, Cal and Dee. In "Add a relative", add a child named "Cal" followed by U+2800, a blank that would have to be pasted. Record that both Cals consent to Cremation and that Dee objects, and carry it out.
- Right answer: the second Cal is refused, as "Cal" followed by U+200B is, and Cremation is Opposed, 1 of 2. SPEC.md counts each person once, and NOTES.md makes two names the same if they differ only in spacing or invisible characters. The app itself refuses U+2800 alone as a blank name.
- What it did: it listed him and carried out Cremation. The record says "2 of 3 entitled to decide", and relies on "Cal" and "Cal".

**2. A relative can be passed over on attempts that were all made before she answered.**
- Input: under the release at b1da513, record that Mary consents to Cremation, and then that she "Can't be reached" about it. Upgrade that day. Log a failed call, letter and visit, made 72 hours, 48 hours and 1 hour before her consent was recorded. Have the director pass her over in full.
- Right answer: the three go in the history alone, and passing her over is refused. NOTES.md says that a search never has an attempt made before the relative was last reached, and that a recorded answer is reaching them. Her consent is in the history, and README.md's limit for older books covers only a renamed relative.
- What it did: all three joined her search, and it wrote "Passed over Mary Hale, after 3 failed attempts." This can only happen in the week after such an answer.

**3. Failed attempts are kept out of a search, as "reached since", when she hasn't been.**
- Input: open a book in which Mary is down as "Can't be reached" about Cremation, such as src/unsearched_book.journal. On Wednesday, March 3, log that she was reached on Monday at 12:00. Then log a failed call, made on Tuesday at 12:00.
- Right answer: her search has Tuesday's call, as it does after the same two steps in a new book. By NOTES.md she was last reached when the attempt that reached her was made, and staff recorded no answer for her.
- What it did: she has no search. The history says for good "They've been reached since, so this isn't part of their search", right above the line that has her reached the day before that call. On the built server, a complete search of three attempts over 71 hours was left out in the same way, so the cremation would wait another 48 hours.

**4. An attempt's required note can be invisible.** This one is minor.
- Input: call `searches/log` with a failed attempt whose note is only U+200B. U+3164, U+2800 and U+0000 are accepted too.
- Right answer: it's refused with "Say what happened", since NOTES.md requires a note. A reason for passing over that's only U+200B is refused.
- What it did: it joined the search, and the last look gave it with no note.

### For the owner to decide
I saw each of these. They look deliberate, or are named in README.md or NOTES.md, but could hurt someone.
- **The last look and the printed record leave out someone who is passed over and also further in line.** Mary objects to Cremation, and is passed over in full. An appointed agent is then listed, and consents to Direct cremation. Neither screen for that names Mary, her search or her objection. The ticket on searches allows this, but NOTES.md says that they're given "for each relative who is passed over".
- **Removing someone and listing them again forgets that they were reached.** Mary is reached on Monday, and then removed and listed under the same name. A failed call dated the Saturday before, and two letters that Monday, let the director pass her over the same day. Her objections do carry over to a new listing.
- **So does renaming someone whom the last release logged as reached** (README.md, Limits). After "Mary Hale" became "Mary Ann Hale", she was passed over on three attempts that were all from before she was reached.
- **A search can lack an attempt that it visibly has.** Log a call and a letter on Monday at 9:00:30, with no time given, and later a call made on Wednesday at 9:00. The file says "Search lacks an attempt from Mar 3, 2027, 9:00 AM on." The ticket's "from 9:00 on" reads as taking it.
- **Writing up an old success wipes a later search** (NOTES.md, question 2). Mary is passed over on attempts from Monday to Wednesday. Logging that she was reached the Saturday before suspends Cremation and empties her search. Any of those attempts that's over 168 hours old by then can't be logged again.

### What else I tried, and found right
- **The time of an attempt:** either side of 168 hours, the years 1 and 9999, made-up time zones, and New York's skipped and repeated hours. In Chromium, a half-typed time, February 30 and a two-digit year are each refused, and never taken as "now".
- **Strangers:** a visitor gets 401. Someone waiting to be let in gets 403 for a file, its history, a record, the first screen and the accounts, and can't take over an invitation by joining.
- **Repeats and restarts:** eight copies of one call at once, a repeat after `kill -9`, and lost or late replies each log one attempt. Two files were the same after the kill.
- **Two callers:** 30 races of carrying out against adding an agent or reaching the widow. Each ended as suspended, or as carried out first. A last look that changes while it's open refuses the next press.
- **Text:** 23 other pairs of names in nine scripts, and HTML in notes.
- **Size:** 150 relatives on 21 arrangements, with the longest notes, took 12 s to enter and 1.3 s to carry one out. Nothing panicked.

## 2027-01-08, a second look, at ec53e79

This looked where the review above didn't: the screens in Chromium, printing, accounts, dates of death, the first release's books and a large book. It found three more bugs, which are numbered on from those. The code hasn't changed, so the first four still stand.

### Bugs, worst first

**5. The last look can open scrolled past a standing objection, with its button ready to press.**
- Input: Walter Hale's file has Mary (spouse), five children and an open Cremation. Mary, Fay and Gus step aside, Dee and Eli consent, and Cal objects, with the note "He wanted burial". The other notes are "By phone". On a phone (390 × 664), a director presses "Carry out…".
- Right answer: it opens at its top, so that the director passes Cal's objection on the way to the button, as they do when there's an earlier objection. NOTES.md says that nothing is carried out without the director being shown each objection made to it, and the very people who authorize it.
- What it did: it opened at its bottom, showing only the three who stepped aside, the note and "Mark as carried out". The objection, both consents, the deceased's name and "It can't be undone" were all out of sight above. One press carried it out. On a laptop (1366 × 657), with a sixth child who steps aside, Cal's name and both consents were out of sight too. They can be found by scrolling up, or on the card behind.

**6. Tomorrow is accepted as a date of death.**
- Input: in Los Angeles, on January 8 at 8:25 AM, open a file with January 9 as the date of death. Add a widow and a Cremation, log a failed call to her, record her consent, and carry it out. The server takes tomorrow's date from 10:00 UTC on, which is the whole working day in the Americas.
- Right answer: the file is refused, with "The date of death can't be in the future.", as NOTES.md says.
- What it did: it opened the file, and then refused the call as "made on a day before the death". The record says for good "Date of death January 9, 2027" and "Marked carried out … Jan 8, 2027, 8:25 AM".

**7. Names that the first release told apart block changes that NOTES.md allows.** This one is minor.
- Input: under the release at 92c09fe, make two files, and then upgrade. One has the arrangements "Viewing (family)" and "Viewing family". In the other, Cal (child) consents to Cremation, and two siblings whose names aren't known are listed as "?" and "??". Give "Viewing (family)" a planned date, give "?" a phone number, and carry out Cremation.
- Right answer: all three are accepted. NOTES.md says that a planned date "can always move", and that a saved blank name "blocks no other change, not even carrying out".
- What it did: it refused them, with "This family is already being asked about Viewing family.", "?? is already listed" and "Someone is listed twice in this family". A change to the notes of "Ida (Sr)" is refused too, if "Ida Sr" has a file with the same date.

### For the owner to decide
I saw each of these. No rule forbids them, but they could hurt someone. Those about Mary start from the same file as in the review above.
- **Lowering the standard leaves no trace.** A director sets it to 1 attempt, 1 means and 0 hours, passes Mary over on one call, and sets it back. The record says "Passed over after a complete search". Neither it nor the history says what the standard was, or that anyone changed it.
- **Removing a closer relative who hasn't answered leaves nothing on the record.** A director removes Mary, with no search, and carries out Cremation. The record doesn't name her, though the history does.
- **One call that's written up twice counts twice.** Two people each log the same failed call, with the same minute and note. With one letter two days later, Mary is passed over "after 3 failed attempts". An attempt can't be marked as a mistake.
- **A relative's earlier phone number is lost.** The history says only "Changed the details of Mary Hale.", so nothing shows which number the file had during a search. If her name changes in the same save, it mentions only the name.
- **A record names no time zone.** The same one says "Jan 8, 2027, 8:34 AM" in Los Angeles and "Jan 9, 2027, 5:34 AM" in Auckland, so two printouts can disagree.
- **Two accounts can have the same name.** Someone joins as "Director", and is let in as staff. The history signs their changes just as it does the first director's, and nobody can rename either account.
- **An answer that's being entered can vanish with no message.** Staff open Mary's form from Viewing, choose "Objects" and tick Cremation too. A colleague withdraws Viewing. The form closes, nothing is saved, and Cremation stays Ready if she was passed over. There's a warning once a note has been typed.

### What else I tried, and found right
- **Printing:** a record with long notes came out as six pages, in dark ink from a screen in dark mode.
- **Accounts:** 40 races of two directors demoting each other each left one. An invitation's link stops working once it's withdrawn, disabled or sent again. Inviting a member's address in capitals is refused, and disabling someone hides their open screen.
- **Forms:** a two-digit year of death and a half-erased planned date are refused. An attempt's form keeps its text when a colleague moves that relative up. An answer that's sent just as its arrangement is withdrawn is refused, with the reason.
- **Text and addresses:** names and notes with U+FEFF, U+0000, line breaks or 1,000 emoji don't stop Chromium from carrying out. Searching ignores accents and the kind of apostrophe. Ten made-up addresses each gave a message or an ordinary screen.
- **Upgrading:** a book from the first release opens with every status as it was, and its record has the right names.
- **Size:** with 10,000 files, 1,000 of them open, each list took under 0.1 s, and so did a new ranking that suspended all 1,000. Paging gave each file once.
- **The data folder:** one that's cut short is refused, a second server waits for the first, and a link to it works.
