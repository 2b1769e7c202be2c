# Consent Book

A funeral home's record of which relatives may authorize each arrangement, and whose agreement is still missing. A director ranks the kinds of relationship. Staff list each family, and record who consents, objects or steps aside. If someone can't be reached, staff log each attempt, at the time or up to a week afterwards, and a director may pass them over once that search meets the home's standard, or early for one arrangement that can't wait. Once a majority of those entitled agree, the director can mark the arrangement as carried out, which fixes the names, any earlier objections and any searches in a record that can be printed.

[NOTES.md](NOTES.md) has the rules. The app doesn't know your local law, so check the ranking, the standard and those rules against it.

## Starting it
    ADMIN_EMAIL=you@example.com ADMIN_PASSWORD=choose-a-password stet run --watch

Open http://127.0.0.1:8081 and sign in with those, as the first director. This needs Node 22.15 or later, and prints any mail instead of sending it. Under People, invite your staff, or let in those who have joined by themselves. The first account is named "Director", so invite each real director too, and the records will carry their names. Any director can demote or disable another.

To check a change, run `stet prove --thorough` and `stet test --thorough --scripts`. After changing a saved type, run `stet accept`.

## Limits
- The app can't tell that "Bob" is "Robert", so it can't tell that someone who was removed has been listed again under another name either.
- Look-alike letters from other alphabets are different letters. "Cal" with a Cyrillic "а" counts as another person. So does a name with one more mark, other than an accent, even if a font draws little or nothing for that.
- The last look and the printed record name someone who is further in line, or who was removed, only for an objection to that arrangement or to a withdrawn one. So they leave out the search for someone who is passed over and also further in line, and a director can remove a closer relative who hasn't answered with no trace but in the history.
- Someone who is removed and listed again counts as never reached, so attempts from before they were last reached can join their new search.
- Writing up an old attempt that reached someone empties their search, and any of its attempts that's over 168 hours old by then can't be logged again.
- An attempt can't be marked as a mistake, so one call that two people write up counts twice.
- An attempt's note is accepted if it has only invisible characters.
- Changing the standard leaves no trace, so neither a record nor the history says what standard a search met.
- The history doesn't keep a relative's earlier phone number, and if their name changes in the same save, it mentions only the name.
- A record shows its times in the reader's time zone without naming it, so two printouts can disagree.
- Two accounts can have the same name, which the history then shows for both, and an account can't be renamed unless its name is blank.
- If a colleague withdraws the arrangement that an answer's form was opened from, the form closes and saves nothing, with no warning unless a note has been typed.
- Carrying out and passing over each send back all that the director was shown, and are refused past 32 MB. That's thousands of objections or attempts with the longest notes. A file repeats the objections from withdrawn arrangements, and the search for anyone passed over, on each open one. It opened with 60 MB of them, and not with 150 MB.
- Each attempt saves that family's searches afresh. A search of 1,000 attempts with the longest notes, each with a time given, worked with no call over 0.1 s, but logging them in 17 s wrote 3 GB to the disk.

## What's proved
Of the code that works out who decides, for every ranking and family:
- Those entitled are exactly the closest relatives who haven't stepped aside and don't count as unreachable. Each of the rest is further in line if someone closer is available, and otherwise passed over. Each listed relative counts once, at their closer relationship.
- Someone counts as unreachable about an arrangement exactly when they're passed over, in full or early for that one, and haven't consented, objected or stepped aside on it, or when an earlier release saved that as their answer. Every other answer counts as it's saved.
- An open arrangement is authorized, and its status is "Ready", exactly when more than half of those entitled consent, whatever its earlier objections.
- If one available relative is closer than all the rest, their answer alone decides.
- A search lasts long enough exactly when two of its attempts were made at least the standard's hours apart, leaving out the seconds. It never lacks an attempt from some minute on if it has one made in that minute or later.
- A search lists each attempt once, in the order that they were made. Those made in the same minute are in the order of logging.

Of the calls that matter most:
- **Opening or correcting a file** never saves a new date of death that's after today, by the sender's clocks.
- **Adding a relative** who is closer than those entitled takes the majority from every such arrangement in that family. Each that was open and noted as authorized is then noted as suspended.
- **Recording an answer** saves it for the relative and the arrangements that were named. It also ends their search and every passing over, and turns a saved "Can't be reached" on the family's other open arrangements into "No answer yet", so they count as unreachable on none. No other answer or search changes. It's refused unless the page was up to date on who has died, the relative's name, each arrangement's wording and any answer that it replaces.
- **Logging an attempt** writes a line of history with who logged it, when they did, and any time that they gave for it. It's refused if it was made on a day before the death.
  - One that reached someone gives them back their say, just as an answer does.
  - One that failed changes no answer and no passing over. It joins their search, unless it has a given time and the book has them as reached then or later.
- **Passing over** is saved for that relative alone, and if it's early, for that arrangement alone. It's refused unless the page showed their name, their whole search in order, and their objections in that family since they were last listed. If it's early, the page must have shown the arrangement's wording too.
- **Carrying out** fixes just what the page showed: the deceased, the plan, the relatives and their answers, the earlier objections, and the grounds for each passing over. Those grounds have the relative's objections in that family since they were last listed. No other arrangement changes.
- **Carrying out is accepted** from a director whose screen is up to date and shows it as ready, unless someone is listed twice or the call is too large (see Limits).

Of every change that the server can save:
- Only a director marks something as carried out. Its saved record has that file's deceased, every relative as they stand at that moment, a majority of those entitled consenting, and the director's name and the time.
- Only a director passes someone over, under their own name and the time. In full, it's on a search that meets the standard at that moment. Early, it's on at least one failed attempt, for an open arrangement that is never reworded afterwards.
- No attempt, in a search or in the history, is dated later than it was logged or more than 168 hours earlier.
- A search gains one attempt at a time, with who logged it and when. None of its attempts or passings over is dropped or altered, unless all of them end together. That only reaching the relative ends them is only tested.
- For each relative who counts as unreachable, a saved record has their search in order, the reason, who decided and when, and whether it was early. If nobody passed them over, it has that instead.
- An objection that's replaced by another kind of answer is kept, and so is the name of a relative who is removed. Neither is ever dropped or altered.
- A record has each objection to its arrangement that was replaced or whose maker was removed, and each one to a withdrawn arrangement in that family, with what it was about, its note, and who recorded it and when.
- What's been carried out or withdrawn never changes. No file or arrangement is removed, and no arrangement is reworded while it has an answer.
- Nothing but recording an answer or logging an attempt adds or alters an answer, and none is dropped. A new answer is from a listed relative, and has the time and the name of whoever recorded it. None is "Can't be reached".
- Only a director changes the ranking or the standard, removes a relative, edits one into a more distant relationship, or renames one who has answered or had an attempt logged. Once anyone in a family has answered or had an attempt logged, only a director changes the deceased's name or date of death. Only staff and directors change a family's file.
- A new or changed name has a visible letter or digit. Which characters count as those is only tested.
- Each change to a file adds a line to its history, with the time, and the account and name of whoever made it. No line ever changes.

Of someone who is waiting to be let in:
- Each of the book's queries and mutations gives them a fixed refusal, whatever the book holds. That covers those listed in src/privacy.stet, which today is all of them.
- The compiler also checks that any export can only read a file, an arrangement, a search or a history through one function, which is proved to refuse them.

### Where the proofs stop
- They take Stet's store on trust, and its sign-in for who is calling. They say nothing of how long a reply takes.
- They don't reach the screen. That a query sends staff the right rows, and that the page shows those and sends back what it showed, is only tested. Above, what a page showed means what it sent back.
- They're about the saved record, which has more than is printed. Someone further in line is in the last look and the printed record only if they've objected to that arrangement or to a withdrawn one. Their search isn't there, even if they're passed over.
- They count an objection that's recorded again as one objection, with the newer note. The older note is in the history alone.
- They don't show that a search has just the attempts since someone was really last reached. The book goes by the attempts that reached them since they were last listed, and by each answer that it holds, other than "Can't be reached" or one that logging an attempt saved. It also reads the history's words, for what an earlier release wrote there alone. That those are read rightly is only tested.
- They cover this release's changes, and not what an earlier one saved.
- Apart from carrying out, that a valid call is accepted is only tested.
- They take staff's word for what each relative said, for each attempt and any time given for it, and for how they're related. They take the page's word for its time zone. Every other time is by the server's clock.
- They count the relatives who are listed. That nobody is listed twice is checked by name at run time, and isn't proved. Nothing can tell that "Bob" and "Robert" are one person.

## What's checked at run time
- On every change: that no name is listed twice in a family, that every relative's relationship is in the ranking, and that only a director sets the name on someone else's account. The store compares names by code of its own, in src/twins.stet, which shares only Stet's Unicode libraries with the mutations'.
- On carrying out: that the family has nobody whom an earlier release let in twice. If it has, the store refuses even an arrangement that shows as ready.
- On opening a file or adding a relative: that the new id has no file, answers or attempts already.

## What's only tested
- Which names count as the same. Both comparisons are held to NOTES.md by generated names, and by a sweep of Unicode's first two planes, which have all of its symbols.
- That earlier objections have the right name, relationship and ending, come oldest first and once each, and include nothing else. The plain model below has them too.
- That the objections shown with a search have the right endings, come oldest first, include those made under an earlier listing of the same name, and include nobody else's.
- The numbers and the time that a search is said to lack. It's proved that it lacks nothing just when the store would take it as complete, but both count its means in much the same way, so the plain model counts them too.
- That the forms go by the screen's own time zone, and that each screen shows both of an attempt's times.
- That an older book opens, that its blank or doubled names block no more than is said below and can be corrected, and that its records are as they were. src/older_books.tests lists the five books, saved by the earlier code, that those tests start on.
- The "Suspended" and "Opposed" labels, and that a suspension is noted after a changed answer, reaching someone, a passing over, a correction, a removal, an equal relative or a new ranking. src/busy_day.tests compares the server with a plain model after each of several thousand random steps.
- Refusing an edit, a removal, a withdrawal or an attempt from an out-of-date screen, and refusing to pass someone over twice, or early where their answer stands.
- The other rules on dates, on one file for each death, and on the names of arrangements and kinds.
- That the last look, and each look before passing someone over, opens at its top. Those tests need Chromium.
- The words of a line of history or of a relationship, the desk, accounts, refusing visitors, races and crashes, and all that the page shows.

## Older books
This part concerns only a book that an earlier release saved. Such a book opens with its searches and records as they were, and gets the starting standard if it had none. Take a backup before you upgrade, since a release from before attempts could be given a time refuses a book in which this one has logged an attempt.

### Objections that weren't kept
- An objection that was replaced, or whose maker was removed, under a release that didn't keep earlier objections is in the history alone. Records that were already fixed have no earlier objections.
- One left standing on an arrangement that such a release withdrew does show. If that release also removed its maker, it shows without their name, as ended by the withdrawal, even if the removal came first.

### Blank and doubled names
- A blank name still shows, can be corrected, and blocks no other change. A record can even rely on one, so correct it first. A director corrects an account's under People. An arrangement's can't be corrected once its wording is fixed, so withdraw it and add another.
- Two relatives, open arrangements, kinds of relationship or files for one day may have names that are now the same, as "Bob" and "Bob ♥" are, or "?" and "??". Both show, and the pair blocks no change that leaves both names alone. But while two such relatives are listed, nothing in their file can be carried out, even if it looks ready, until one is removed or renamed.

### "Can't be reached" as an answer
- A saved "Can't be reached" counts for its own arrangement, even if that relative had since answered about something else, and doesn't count as reaching them. When they're next reached, it becomes "No answer yet" on each open arrangement. That's the only answer that changes without staff recording one.
- It's marked "No search on record" on its arrangement and on any new record, unless a director has since passed them over there. A record that was already fixed has no such mark, and a new one leaves it out for someone further in line.

### When someone was last reached
- An attempt from before attempts could be given a time counts as made when it was logged.
- An answer counts as reaching someone even if "Can't be reached" was saved over it.
- Such an answer is found by the name in the history, and so is an attempt that reached them before attempts could be given a time. So those are missed if the relative has since been renamed, and may be taken for another relative's who has been given their old name. Failed attempts from before they were reached could then join a search, or later ones be kept out. It only matters in the week after that attempt or answer.
- A search that's already saved stays as it is, even if an earlier release let the wrong attempts in or kept the right ones out.

## Reading the code
Start with src/book.stet, which is what's saved, and src/entitlement.stet, which works out who decides. src/absences.stet says who counts as unreachable, and src/objections.stet gathers the objections. src/dating.stet checks an attempt's time, and src/contact.stet says whether it's from before the relative was last reached. src/state.stet and src/state_searches.stet have the rules for every change, src/state_specs.stet has the words that claims use for saved rows, and src/access.stet says who may do what. Most other files in src/ export what the screens in site/src/ call, and both sides use share/.

The page uses Stet's look, data table, sortable list, dialogs, menus, tabs, toasts and icons. It leaves out two parts that might seem to fit. The combobox isn't needed for six suggested titles, which the browser's own list offers on a plain field. The tree view is for nested items, and a family here is a ranked list.

## Putting it online
Stet's pages are experimental, and `stet doc KNOWN.pages` lists their known bugs.

For a hosting service, run `stet release --verify --target x86_64-linux-gnu` and then `stet deploy docker`, which adds a Dockerfile and out/backup. Ship everything in out/, and give it these settings. `stet doc DEPLOY BACKUPS` has the rest.
- HOST=0.0.0.0 serves other machines, and PORT is 8080 by default. HOSTS lists the names that people call it by, separated by commas, such as notes.example.com or a router's nas.lan or nas.fritz.box. The server refuses any other, apart from an address or a local name such as localhost.
- STET_BEHIND_PROXY=https says that a proxy in front of it handles TLS. With no proxy, as on a local network, set it to `none`. Passwords and cookies then travel unencrypted.
- DATA is the folder that it saves in, which has to be on a disk that lasts. After the first start, set DATA_THERE=1, so that it won't start empty if that disk is missing. Back it up with `out/backup --from FOLDER --to NEW_FOLDER`, and never with cp.
- ADMIN_EMAIL and ADMIN_PASSWORD add a director. Use an address that's yours, since its mail can reset the password. If no director can sign in, a new address adds another.
- SMTP is the mail relay's HOST:PORT, and SMTP_LOGIN is user:password@HOST if it needs a login. MAIL_FROM is the sender's address, and SITE_URL is where a mail's links lead.
