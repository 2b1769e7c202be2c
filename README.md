# Consent Book

A funeral home needs permission from the right relatives before it cremates, embalms or buries someone. This web app keeps the home's record of who may decide each such arrangement, and of whose agreement is still missing.

A director ranks the kinds of relationship. Staff list each family, and record who consents, objects or steps aside. The closest relatives who are available decide, by a majority. If someone can't be reached, staff log each attempt, and a director may pass them over once that search meets the home's standard, or early for one arrangement that can't wait. When an arrangement is authorized, the director marks it as carried out, which fixes the names relied on in a record that can be printed.

[NOTES.md](NOTES.md) has the rules. The app doesn't know your local law, so check the ranking, the standard and those rules against it.

## Starting it
You need Stet, and Node 22.15 or later. Run this in the project's folder:

    ADMIN_EMAIL=you@example.com ADMIN_PASSWORD=choose-a-password stet run --watch

Open http://127.0.0.1:8081, and sign in with that address and password as the first director. Started this way, the app prints any mail instead of sending it.

## An example
Walter Hale's brother consents to a cremation, and then a son turns up.

1. Press **Open a file**. Enter Walter Hale, with January 5, 2027 as the date of death, and press **Open the file**.
2. Press **Add a relative**. Enter Sam Hale, choose Sibling as the relationship, and press **Add**.
3. Press **Add an arrangement**, enter Cremation, and press **Add**. It shows "Awaiting consent" and "Still needs the consent of Sam Hale."
4. Press **Record** beside Sam's name, choose Consents, and press **Record the answer**. Cremation is now "Ready".
5. Add another relative, Cal Hale, as an Adult child. A child is closer than a sibling, so Cremation is "Suspended" and can't be carried out. It gives the cause, "Added Cal Hale (Adult child).", and says "Still needs the consent of Cal Hale."
6. Record that Cal consents, as you did for Sam. Cremation is "Ready" again.
7. Press **Carry out…** for a last look at the names, and then press **Mark as carried out**.
8. Press **See the record**, and then **Print**. The record is headed "Cremation for Walter Hale", says "1 of 1 entitled to decide", and has Cal alone under "Relied on".

Before you use it for a real family, go through Ranking and Standard. Under People, invite your staff, or let in those who have joined by themselves. The first account is named "Director", so invite each real director too, and the records will carry their names. Any director can demote or disable another.

## What's proved
These are proved of this release's server, for every ranking and family. The claims in src/ have the details.

**Who decides**
- Those entitled are exactly the closest relatives who haven't stepped aside and don't count as unreachable, and each listed relative counts once. An open arrangement is "Ready" exactly when more than half of them consent.
- In a new book, someone counts as unreachable exactly where they're passed over and haven't consented, objected or stepped aside.
- Adding a relative who is closer than those entitled takes that arrangement's majority away. If it was open and noted as authorized, it's noted as suspended.
- An answer is saved for just the relative and the arrangements that were named, and only if the page was up to date on the death, the name, the wording and any answer that it replaces. No answer is dropped, and an arrangement that has one is never reworded.

**Searches**
- Only a director passes someone over, either on a search that meets the standard at that moment, or early for one open arrangement after a failed attempt. The page must have shown their name, their whole search, and their objections since they were last listed.
- An answer, or an attempt that reaches someone, ends their search and every passing over.
- A failed attempt joins the search, unless it has a given time and the book has them as reached then or later. No attempt is altered, or dated after it was logged or more than 168 hours before.
- A search lasts long enough exactly when two of its attempts were made at least the standard's hours apart, leaving out the seconds.

**The record**
- Only a director carries something out, and only with a majority at that moment. The record fixes just what the page showed, and never changes.
- It has the grounds for each passing over. It also has every objection to that arrangement that was replaced or whose maker was removed, and every objection to a withdrawn arrangement in that family.
- A director whose screen is up to date and shows "Ready" isn't refused, unless someone is listed twice or the call is too large.

**Who may do what**
- Only staff and directors change a file. Each change adds a signed line to its history, and no line, file or arrangement is ever removed.
- Only a director changes the ranking or the standard, removes a relative, or edits one into a more distant relationship. Once a relative has answered or had an attempt logged, only a director renames them, or changes the deceased's name or date of death.
- Nobody saves a new name that's blank, a new date of death that's after their own today, or an attempt from a day before the death.
- Someone who is waiting to be let in gets a fixed refusal from each call listed in src/privacy.stet, which today is every call of the book.

### Where the proofs stop
- They don't reach the screen. Above, what a page showed means what it sent back, and the record is the saved one, which has more than is printed.
- They take Stet's store and its sign-in on trust, staff's word for what happened and when, and the page's word for its time zone. They don't cover what an earlier release saved, or how long a reply takes.
- They go by when the book has someone as last reached, which may not be when they really were.
- They count an objection that's recorded again as one objection, with the newer note.
- They don't show that nobody is listed twice. The store checks that by name on every change, and again on carrying out. It also checks at run time that each relationship is in the ranking, and that only a director names someone else's account.

## What's only tested
- All that the page shows, and the words of the history, are only tested. So are accounts, refusing visitors, races, crashes and older books.
- Apart from carrying out, that a valid call is accepted is only tested. So is refusing an edit, a removal, a withdrawal or an attempt from an out-of-date screen.
- Which names are blank, and which count as the same, is tested on generated names and by a sweep of Unicode.
- That only reaching someone ends their search is tested, and so are the numbers and the time that a search is said to lack.
- That the objections shown have the right names, endings and order, and include no others, is tested. So are the "Suspended" and "Opposed" labels, and the other causes of a suspension. For these, src/busy_day.tests compares the server with a plain model after each of several thousand random steps.
- The other rules in NOTES.md, such as one file for each death, rest on tests too.

## Limits
- The app can't tell that "Bob" is "Robert", so it can't tell that someone who was removed has been listed again under another name either.
- Look-alike letters from other alphabets are different letters. "Cal" with a Cyrillic "а" counts as another person. So does a name with one more mark, other than an accent, even if a font draws little or nothing for that.
- The last look and the printed record name someone who is further in line, or who was removed, only for an objection to that arrangement or to a withdrawn one. So they leave out the search for someone who is passed over and also further in line, and a director can remove a closer relative who hasn't answered with no trace but in the history.
- Someone who is removed and listed again counts as never reached, so attempts from before they were last reached can join their new search.
- Writing up an old attempt that reached someone empties their search, and any of its attempts that's over 168 hours old by then can't be logged again.
- An attempt can't be marked as a mistake, so one call that two people write up counts twice.
- An attempt's note is accepted if it has only invisible characters.
- Changing the standard leaves no trace, so neither a record nor the history says what standard a search met.
- The history doesn't keep a relative's earlier phone number, and if their name changes in the same save, it mentions only the name.
- A record shows its times in the reader's time zone without naming it, so two printouts can disagree.
- Two accounts can have the same name, which the history then shows for both, and an account can't be renamed unless its name is blank.
- If a colleague withdraws the arrangement that an answer's form was opened from, the form closes and saves nothing, with no warning unless a note has been typed.
- Carrying out and passing over each send back all that the director was shown, and are refused past 32 MB. That's thousands of objections or attempts with the longest notes. A file repeats the objections from withdrawn arrangements, and the search for anyone passed over, on each open one. It opened with 60 MB of them, and not with 150 MB.
- Each attempt saves that family's searches afresh. A search of 1,000 attempts with the longest notes, each with a time given, worked with no call over 0.1 s, but logging them in 17 s wrote 3 GB to the disk.

## Older books
This part concerns only a book that an earlier release saved. Such a book opens with its searches and records as they were, and gets the starting standard if it had none. Take a backup before you upgrade, since a release from before attempts could be given a time refuses a book in which this one has logged an attempt.

That these books open and work as described here is only tested, on the five that src/older_books.tests lists. That includes reading the words of their history.

### Objections that weren't kept
- An objection that was replaced, or whose maker was removed, under a release that didn't keep earlier objections is in the history alone. Records that were already fixed have no earlier objections.
- One left standing on an arrangement that such a release withdrew does show. If that release also removed its maker, it shows without their name, as ended by the withdrawal, even if the removal came first.

### Blank and doubled names
- A blank name still shows, can be corrected, and blocks no other change. A record can even rely on one, so correct it first. A director corrects an account's under People. An arrangement's can't be corrected once its wording is fixed, so withdraw it and add another.
- Two relatives, open arrangements, kinds of relationship or files for one day may have names that are now the same, as "Bob" and "Bob ♥" are, or "?" and "??". Both show, and the pair blocks no change that leaves both names alone. But while two such relatives are listed, nothing in their file can be carried out, even if it looks ready, until one is removed or renamed.

### "Can't be reached" as an answer
- A saved "Can't be reached" counts for its own arrangement, even if that relative had since answered about something else, and doesn't count as reaching them. When they're next reached, it becomes "No answer yet" on each open arrangement. That's the only answer that changes without staff recording one.
- It's marked "No search on record" on its arrangement and on any new record, unless a director has since passed them over there. A record that was already fixed has no such mark, and a new one leaves it out for someone further in line.

### When someone was last reached
- An attempt from before attempts could be given a time counts as made when it was logged.
- An answer counts as reaching someone even if "Can't be reached" was saved over it.
- Such an answer is found by the name in the history, and so is an attempt that reached them before attempts could be given a time. So those are missed if the relative has since been renamed, and may be taken for another relative's who has been given their old name. Failed attempts from before they were reached could then join a search, or later ones be kept out. It only matters in the week after that attempt or answer.
- A search that's already saved stays as it is, even if an earlier release let the wrong attempts in or kept the right ones out.

## Working on the code
[AGENTS.md](AGENTS.md) says where everything is. To check a change, run `stet prove --thorough` and `stet test --thorough --scripts`. Some of the tests need Chromium. After changing a saved type, run `stet accept`.

The page uses Stet's look, data table, sortable list, dialogs, menus, tabs, toasts and icons. It leaves out two parts that might seem to fit. The combobox isn't needed for six suggested titles, which the browser's own list offers on a plain field. The tree view is for nested items, and a family here is a ranked list.

## Putting it online
Stet's pages are experimental, and `stet doc KNOWN.pages` lists their known bugs.

For a hosting service, run `stet release --verify --target x86_64-linux-gnu` and then `stet deploy docker`, which adds a Dockerfile and out/backup. Ship everything in out/, and give it these settings. `stet doc DEPLOY BACKUPS` has the rest.
- HOST=0.0.0.0 serves other machines, and PORT is 8080 by default. HOSTS lists the names that people call it by, separated by commas, such as notes.example.com or a router's nas.lan or nas.fritz.box. The server refuses any other, apart from an address or a local name such as localhost.
- STET_BEHIND_PROXY=https says that a proxy in front of it handles TLS. With no proxy, as on a local network, set it to `none`. Passwords and cookies then travel unencrypted.
- DATA is the folder that it saves in, which has to be on a disk that lasts. After the first start, set DATA_THERE=1, so that it won't start empty if that disk is missing. Back it up with `out/backup --from FOLDER --to NEW_FOLDER`, and never with cp.
- ADMIN_EMAIL and ADMIN_PASSWORD add a director. Use an address that's yours, since its mail can reset the password. If no director can sign in, a new address adds another.
- SMTP is the mail relay's HOST:PORT, and SMTP_LOGIN is user:password@HOST if it needs a login. MAIL_FROM is the sender's address, and SITE_URL is where a mail's links lead.
