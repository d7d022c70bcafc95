# Measure Before We Cut

A sail loft's portal. A sailmaker lists the measurements that a sail needs, with cross-checks between them. The boat's owner types in the numbers at the dock, and is sent back first to the one that's in the most failing checks. Once everything agrees, the owner signs off, and the sailmaker marks the sail as cut and prints its ticket.

It has standard sheets for three kinds of sail, a drawing of where each tape goes, meters or feet and inches, and a history with messages for each sail. NOTES.md has its rules.

## Starting it

    ADMIN_EMAIL=you@example.com ADMIN_PASSWORD=a-long-password stet run --watch

Open http://127.0.0.1:8081 and sign in as that admin, who is the first sailmaker. Invite an owner under People, add their boat under Boats, and start a sail. Owners can also join and add boats by themselves. `stet run` prints the mail that it would send. It starts without those two settings too, but then there's no sailmaker. It needs Node 22.15 or later.

    stet prove --thorough
    stet test --thorough --scripts

## What's proved
For every call that the server has (src/state.stet, src/sail_rules.stet):
- An owner changes only their own boats and sails.
- Only a boat's owner enters its numbers or signs them off. Only a sailmaker changes a sheet or marks a sail as cut.
- Nobody signs off until every measurement is in and every check passes.
- Changing a number or the sheet withdraws the sign-off.
- A sail is cut only if it was signed off, and on just those numbers. That they're still the sail's numbers is also checked on every call, and the proof relies on that.
- A sail that's been cut is never changed or deleted.

For the functions that decide (share/checking.stet, share/asking.stet, src/sign_offs.stet, src/access.stet):
- A check with a missing measurement never passes. Any other passes exactly when it's within its tolerance.
- The measurement that's chosen to be taken again is in the most failing checks, leaving out any that came out the same twice. That the page then asks for it is only tested.
- A sign-off or a cut is refused unless the numbers that come with the call are the saved ones. That the page sends the numbers that it showed is only tested.
- An owner who asks for a boat or a sail by its id gets only their own. No query can look inside a saved sail or its history unless it's for that owner or a sailmaker. That no list, refusal or mail gives away anything else is only tested.

## What's only tested
All the rest, including that each allowed action works, everything on the page, reading and showing lengths, the standard sheets, the history, the mail and the accounts. The tests cover screens that are out of date, people acting at once, lost replies and crashes. A few more rules, such as that a sail belongs to its boat's owner, are checked on every change.

The standard sheets' wording and tolerances are ours, so have a sailmaker review them.

## The code
- share/ has the lengths, the sheets and the checks, which both sides use.
- src/ is the server. Start at state.stet, and at access.stet, which says who may do what.
- site/ is the page, which starts in site/src/app.stet.

The page uses Stet's look, data_table, sortable, combobox, dialog, menus, tabs, toasts and icons. A sail's measurements are a list of buttons and not a data_table, since they keep the sailmaker's order and each one opens a form. We left zoomable, since the drawing has no finer detail to show, and diff_view, since a change is one number and not a text. Nothing needs uploads or shortcuts.

## Putting it online
Stet's pages are experimental, and `stet doc KNOWN.pages` lists their known bugs.

For a hosting service, run `stet release --verify --target x86_64-linux-gnu` and then `stet deploy docker`, which adds a Dockerfile and out/backup. Ship everything in out/, and give it these settings. `stet doc DEPLOY BACKUPS` has the rest.
- HOST=0.0.0.0 serves other machines, and PORT is 8080 by default. HOSTS lists the names that people call it by, separated by commas, such as notes.example.com or a router's nas.lan or nas.fritz.box. The server refuses any other, apart from an address or a local name such as localhost.
- STET_BEHIND_PROXY=https says that a proxy in front of it handles TLS. With no proxy, as on a local network, set it to `none`. Passwords and cookies then travel unencrypted.
- DATA is the folder that it saves in, which has to be on a disk that lasts. After the first start, set DATA_THERE=1, so that it won't start empty if that disk is missing. Back it up with `out/backup --from FOLDER --to NEW_FOLDER`, and never with cp.
- ADMIN_EMAIL and ADMIN_PASSWORD add an admin. Admins give out roles, and can demote or disable each other. Use an address that's yours, since its mail can reset the password. If no admin can sign in, a new address adds another.
- SMTP is the mail relay's HOST:PORT, and SMTP_LOGIN is user:password@HOST if it needs a login. MAIL_FROM is the sender's address, and SITE_URL is where a mail's links lead.
