# Consent Book

A funeral home's record of which relatives may authorize each arrangement, and whose agreement is still missing. A director ranks the kinds of relationship. Staff list each family, and record who consents, objects, steps aside or can't be reached. Once a majority of those entitled agree, the director can mark the arrangement as carried out, which fixes the names, and any earlier objections, in a record that can be printed.

[NOTES.md](NOTES.md) has the rules, and the questions that are still open. The app doesn't know your local law, so check the ranking and those rules against it.

## Limits
- An objection that was replaced, or whose maker was removed, under a release that didn't keep earlier objections is in the history alone. One left standing on an arrangement that such a release withdrew does show. If that release also removed its maker, it shows on a withdrawn arrangement without their name, as ended by the withdrawal, even if the removal came first. Records that were already fixed have no earlier objections.
- Look-alike letters from other alphabets are different letters. "Cal" with a Cyrillic "а" counts as another person.
- A record can still rely on a blank name that was saved before those were refused, so correct it first.
- Carrying out sends back all that the director was shown, and is refused past 32 MB. That's thousands of earlier objections with the longest notes. A file repeats those from withdrawn arrangements on each open one. It opened with 60 MB of them, and not with 150 MB.

## Starting it
    ADMIN_EMAIL=you@example.com ADMIN_PASSWORD=choose-a-password stet run --watch

Open http://127.0.0.1:8081 and sign in with those, as the first director. This needs Node 22.15 or later, and prints any mail instead of sending it. Under People, invite your staff, or let in those who have joined by themselves. The first account is named "Director", so invite each real director too, and the records will carry their names. Any director can demote or disable another.

To check a change, run `stet prove --thorough` and `stet test --thorough --scripts`. After changing a saved type, run `stet accept`.

## What's proved
Of the code that works out who decides, for every ranking and family:
- Those entitled are exactly the closest relatives who haven't stepped aside and aren't unreachable. Each of the rest is further in line if someone closer is available, and otherwise passed over. Each listed relative counts once, at their closer relationship.
- An open arrangement is authorized, and its status is "Ready", exactly when more than half of those entitled consent, whatever its earlier objections.
- If one available relative is closer than all the rest, their answer alone decides.

Of the three calls that matter most:
- **Adding a relative** who is closer than those entitled takes the majority from every such arrangement in that family. Each that was open and noted as authorized is then noted as suspended.
- **Recording an answer** saves it for the relative and the arrangements that were named. Unless it's "Can't be reached", it also puts them back to "No answer yet" on the family's other open arrangements that had them down as unreachable. No other answer changes. The deceased, the relative's name, the wording, and any answer that it replaces are those that the page sent back as shown.
- **Carrying out** fixes the very deceased, relatives, answers and earlier objections that the page sent back as shown, for the plan that was shown, and touches no other arrangement. That code never refuses a director whose screen is up to date and shows it as ready, though the store's check for someone listed twice can.

Of every change that the server can save:
- Only a director marks something as carried out. Its record has that file's deceased, every relative as they stand at that moment, a majority of those entitled consenting, and the director's name and the time.
- An objection that's replaced by another kind of answer is kept, and so is the name of a relative who is removed. Neither is ever dropped or altered.
- A record has each objection to its arrangement that was replaced or whose maker was removed, and each one to a withdrawn arrangement in that family, with what it was about, its note, and who recorded it and when.
- What's been carried out or withdrawn never changes. No file or arrangement is removed, and no arrangement is reworded while it has an answer.
- Nothing but recording an answer adds or alters one, and none is dropped. A new answer is from a listed relative, and has the time and the name of whoever recorded it. "Can't be reached" never replaces an objection, though it can follow once that's been set to "No answer yet".
- Only a director changes the ranking, removes a relative, edits one into a more distant relationship, or renames one who has answered. Once anyone in a family has answered, only a director changes the deceased's name or date of death. Only staff and directors change a family's file.
- A new or changed name has a visible letter or digit. Which characters count as those is only tested.
- Each change to a file adds a line to its history, with the time, and the account and name of whoever made it. No line ever changes.

Of someone who is waiting to be let in:
- Each of the book's queries and mutations gives them a fixed refusal, whatever the book holds. That covers those listed in src/privacy.stet, which today is all of them.
- The compiler also checks that any export can only read a file, an arrangement or a history through one function, which is proved to refuse them.

### Where the proofs stop
- They take Stet's store on trust, and its sign-in for who is calling. They say nothing of how long a reply takes.
- They don't reach the screen. That a query sends staff the right rows, and that the page shows those and sends back what it showed, is only tested.
- They cover this release's changes, and not what an earlier one saved.
- Apart from carrying out, that a valid call is accepted is only tested.
- They take staff's word for what each relative said, and for how they're related.
- They count the relatives who are listed. Nothing can tell that "Bob" and "Robert" are one person.

## What's checked at run time
- On every change: that no name is listed twice in a family, that every relative's relationship is in the ranking, and that only a director sets the name on someone else's account. The store compares names by code of its own, in src/twins.stet, which shares only Stet's Unicode libraries with the mutations'.
- On carrying out: that the family has nobody whom the first release let in twice. If it has, the store refuses even an arrangement that shows as ready.
- On opening a file or adding a relative: that the new id has no file or answers already.

## What's only tested
- Which names count as the same. Both comparisons are held to NOTES.md by generated names, and by a sweep of Unicode's cased letters, accents, spaces and punctuation.
- That earlier objections have the right name, relationship and ending, come oldest first and once each, and include nothing else. The plain model below has them too.
- That an older book opens, and that its blank names block nothing and can be corrected. src/older_book.tests starts on one that the earlier code saved.
- The "Suspended" and "Opposed" labels, and that a suspension is noted after a changed answer, a correction, a removal, an equal relative or a new ranking. src/busy_day.tests compares the server with a plain model after each of several thousand random steps.
- Refusing an edit, a removal or a withdrawal from an out-of-date screen.
- The rules on dates, on one file for each death, and on the names of arrangements and kinds.
- The words of a line of history or of a relationship, the desk, accounts, refusing visitors, races and crashes, and all that the page shows.

## Reading the code
Start with src/book.stet, which is what's saved, and src/entitlement.stet, which works out who decides. src/objections.stet gathers the earlier objections. src/state.stet has the rules for every change, src/state_specs.stet has the words that claims use for saved rows, and src/access.stet says who may do what. Most other files in src/ export what the screens in site/src/ call, and both sides use share/.

The page uses Stet's look, data table, sortable list, dialogs, menus, tabs, toasts and icons. It leaves out two parts that might seem to fit. The combobox isn't needed for six suggested titles, which the browser's own list offers on a plain field. The tree view is for nested items, and a family here is a ranked list.

## Putting it online
Stet's pages are experimental, and `stet doc KNOWN.pages` lists their known bugs.

Take a backup before you upgrade. A release from before earlier objections were kept won't start on a book that has since kept one, or a removal.

For a hosting service, run `stet release --verify --target x86_64-linux-gnu` and then `stet deploy docker`, which adds a Dockerfile and out/backup. Ship everything in out/, and give it these settings. `stet doc DEPLOY BACKUPS` has the rest.
- HOST=0.0.0.0 serves other machines, and PORT is 8080 by default. HOSTS lists the names that people call it by, separated by commas, such as notes.example.com or a router's nas.lan or nas.fritz.box. The server refuses any other, apart from an address or a local name such as localhost.
- STET_BEHIND_PROXY=https says that a proxy in front of it handles TLS. With no proxy, as on a local network, set it to `none`. Passwords and cookies then travel unencrypted.
- DATA is the folder that it saves in, which has to be on a disk that lasts. After the first start, set DATA_THERE=1, so that it won't start empty if that disk is missing. Back it up with `out/backup --from FOLDER --to NEW_FOLDER`, and never with cp.
- ADMIN_EMAIL and ADMIN_PASSWORD add a director. Use an address that's yours, since its mail can reset the password. If no director can sign in, a new address adds another.
- SMTP is the mail relay's HOST:PORT, and SMTP_LOGIN is user:password@HOST if it needs a login. MAIL_FROM is the sender's address, and SITE_URL is where a mail's links lead.
