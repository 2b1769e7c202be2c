# Consent Book

A funeral home's record of which relatives may authorize each arrangement, and whose agreement is still missing. A director ranks the kinds of relationship. Staff list each family, and record who consents, objects, steps aside or can't be reached. Once a majority of those entitled agree, the director can mark the arrangement as carried out, which fixes the names in a record that can be printed.

[NOTES.md](NOTES.md) has the rules, and the questions that the brief left open. The app doesn't know your local law, so check the ranking and those questions against it.

## Starting it
    ADMIN_EMAIL=you@example.com ADMIN_PASSWORD=choose-a-password stet run --watch

Open http://127.0.0.1:8081 and sign in with those, as the first director. This needs Node 22.15 or later, and prints any mail instead of sending it. Under People, invite your staff, or let in those who have joined by themselves. The first account is named "Director", so invite each real director too, and the records will carry their names. Any director can demote or disable another.

To check a change, run `stet prove --thorough` and `stet test --thorough --scripts`. After changing a saved type, run `stet accept`.

## What's proved
Of the code that works out who decides, for every ranking and family:
- Those entitled are exactly the closest relatives who haven't stepped aside and aren't unreachable. Each listed relative counts once, at their closer relationship.
- An arrangement is authorized exactly when more than half of them consent.
- If one available relative is closer than all the rest, their answer alone decides.
- After adding a relative who is closer than those entitled, and who hasn't answered, it isn't authorized.

Of every change that the server can save:
- Only a director marks something as carried out, and only with a record that names those entitled at that moment and shows a majority of them consenting.
- What's been carried out or withdrawn never changes. No arrangement is removed, or reworded while it has an answer.
- Only a director changes the ranking, and only staff and directors change a family's file.
- Each change to a file adds a line to its history, under the account that made it, and no line ever changes. What the line says is only tested.

These proofs take Stet's store on trust. The compiler also checks that an export can only read a file, an arrangement or a history through one function, which is proved to refuse anyone below staff.

## What's checked or only tested
That no name is listed twice in a family, and that every relative's relationship is in the ranking, are checked on every change.

The rest is only tested. That includes refusing a call from an out-of-date screen, saving each answer for the right relative, the "Suspended" and "Opposed" labels, who may rename or remove a relative, accounts, and all that the page shows.

## Reading the code
Start with src/book.stet, which is what's saved, and src/entitlement.stet, which works out who decides. src/state.stet has the rules for every change, and src/access.stet says who may do what. Most other files in src/ export what the screens in site/src/ call, and both sides use share/.

The page uses Stet's look, data table, sortable list, dialogs, menus, tabs, toasts and icons. It leaves out two parts that might seem to fit. The combobox isn't needed for six suggested titles, which the browser's own list offers on a plain field. The tree view is for nested items, and a family here is a ranked list.

## Putting it online
Stet's pages are experimental, and `stet doc KNOWN.pages` lists their known bugs.

For a hosting service, run `stet release --verify --target x86_64-linux-gnu` and then `stet deploy docker`, which adds a Dockerfile and out/backup. Ship everything in out/, and give it these settings. `stet doc DEPLOY BACKUPS` has the rest.
- HOST=0.0.0.0 serves other machines, and PORT is 8080 by default. HOSTS lists the names that people call it by, separated by commas, such as notes.example.com or a router's nas.lan or nas.fritz.box. The server refuses any other, apart from an address or a local name such as localhost.
- STET_BEHIND_PROXY=https says that a proxy in front of it handles TLS. With no proxy, as on a local network, set it to `none`. Passwords and cookies then travel unencrypted.
- DATA is the folder that it saves in, which has to be on a disk that lasts. After the first start, set DATA_THERE=1, so that it won't start empty if that disk is missing. Back it up with `out/backup --from FOLDER --to NEW_FOLDER`, and never with cp.
- ADMIN_EMAIL and ADMIN_PASSWORD add a director. Use an address that's yours, since its mail can reset the password. If no director can sign in, a new address adds another.
- SMTP is the mail relay's HOST:PORT, and SMTP_LOGIN is user:password@HOST if it needs a login. MAIL_FROM is the sender's address, and SITE_URL is where a mail's links lead.
