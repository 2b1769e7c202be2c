# Reviews

## 2027-01-08, at 6479c97

Four bugs. The second and third need a book that was saved while "Can't be reached" was still an answer. Apart from the first, the examples start from Walter Hale's file, with Mary Hale (spouse), three children, an open Cremation to which two of them consent, and the starting standard.

### Bugs, worst first

**1. One person can be listed twice, and carry a cremation on their two consents.**
- Input: a family has two children, Cal and Dee. In "Add a relative", add a child named "Cal" followed by U+2800, a blank that would have to be pasted. Record that both Cals consent to Cremation and that Dee objects, and carry it out.
- Right answer: the second Cal is refused, as "Cal" followed by U+200B is, and Cremation is Opposed, 1 of 2. SPEC.md counts each person once, and NOTES.md makes two names the same if they differ only in spacing or invisible characters. The app itself refuses U+2800 alone as a blank name.
- What it did: it listed him and carried out Cremation. The record says "2 of 3 entitled to decide", and relies on "Cal" and "Cal".

**2. A relative can be passed over on attempts that were all made before she answered.**
- Input: under the release at b1da513, record that Mary consents to Cremation, and then that she "Can't be reached" about it. Upgrade that day. Log a failed call, letter and visit, made 72 hours, 48 hours and 1 hour before her consent was recorded. Have the director pass her over in full.
- Right answer: the three go in the history alone, and passing her over is refused. NOTES.md says that a search never has an attempt made before the relative was last reached, and that a recorded answer is reaching them. Her consent is in the history, and README.md's limit for older books covers only a renamed relative.
- What it did: all three joined her search, and it wrote "Passed over Mary Hale, after 3 failed attempts." This can only happen in the week after such an answer.

**3. Failed attempts are kept out of a search, as "reached since", when she hasn't been.**
- Input: open a book in which Mary is down as "Can't be reached" about Cremation, such as src/unsearched_book.journal. On Wednesday, March 3, log that she was reached on Monday at 12:00. Then log a failed call, made on Tuesday at 12:00.
- Right answer: her search has Tuesday's call, as it does after the same two steps in a new book. By NOTES.md she was last reached when the attempt that reached her was made, and staff recorded no answer for her.
- What it did: she has no search. The history says for good "They've been reached since, so this isn't part of their search", right above the line that has her reached the day before that call. On the built server, a complete search of three attempts over 71 hours was left out in the same way, so the cremation would wait another 48 hours.

**4. An attempt's required note can be invisible.** This one is minor.
- Input: call `searches/log` with a failed attempt whose note is only U+200B. U+3164, U+2800 and U+0000 are accepted too.
- Right answer: it's refused with "Say what happened", since NOTES.md requires a note. A reason for passing over that's only U+200B is refused.
- What it did: it joined the search, and the last look gave it with no note.

### For the owner to decide
I saw each of these. They look deliberate, or are named in README.md or NOTES.md, but could hurt someone.
- **The last look and the printed record leave out someone who is passed over and also further in line.** Mary objects to Cremation, and is passed over in full. An appointed agent is then listed, and consents to Direct cremation. Neither screen for that names Mary, her search or her objection. The ticket on searches allows this, but NOTES.md says that they're given "for each relative who is passed over".
- **Removing someone and listing them again forgets that they were reached.** Mary is reached on Monday, and then removed and listed under the same name. A failed call dated the Saturday before, and two letters that Monday, let the director pass her over the same day. Her objections do carry over to a new listing.
- **So does renaming someone whom the last release logged as reached** (README.md, Limits). After "Mary Hale" became "Mary Ann Hale", she was passed over on three attempts that were all from before she was reached.
- **A search can lack an attempt that it visibly has.** Log a call and a letter on Monday at 9:00:30, with no time given, and later a call made on Wednesday at 9:00. The file says "Search lacks an attempt from Mar 3, 2027, 9:00 AM on." The ticket's "from 9:00 on" reads as taking it.
- **Writing up an old success wipes a later search** (NOTES.md, question 2). Mary is passed over on attempts from Monday to Wednesday. Logging that she was reached the Saturday before suspends Cremation and empties her search. Any of those attempts that's over 168 hours old by then can't be logged again.

### What else I tried, and found right
- **The time of an attempt:** either side of 168 hours, the years 1 and 9999, made-up time zones, and New York's skipped and repeated hours. In Chromium, a half-typed time, February 30 and a two-digit year are each refused, and never taken as "now".
- **Strangers:** a visitor gets 401. Someone waiting to be let in gets 403 for a file, its history, a record, the first screen and the accounts, and can't take over an invitation by joining.
- **Repeats and restarts:** eight copies of one call at once, a repeat after `kill -9`, and lost or late replies each log one attempt. Two files were the same after the kill.
- **Two callers:** 30 races of carrying out against adding an agent or reaching the widow. Each ended as suspended, or as carried out first. A last look that changes while it's open refuses the next press.
- **Text:** 23 other pairs of names in nine scripts, and HTML in notes.
- **Size:** 150 relatives on 21 arrangements, with the longest notes, took 12 s to enter and 1.3 s to carry one out. Nothing panicked.
