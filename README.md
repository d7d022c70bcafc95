# Measure Before We Cut

A sail loft's portal. A sailmaker lists the measurements that a sail needs, with cross-checks between them. The boat's owner types in the numbers at the dock, and is sent back first to the one with the most failures. A number outside the range that the loft expects is a failure too, until a sailmaker accepts it. A second reading within 5 mm, or 3/16 in, counts as "Same twice", and the asking moves on. Once everything agrees, the owner signs off, and the sailmaker marks the sail as cut and prints its ticket.

It has standard sheets for three kinds of sail, a drawing of where each tape goes, meters or feet and inches, and a history with messages for each sail. NOTES.md has its rules.

Changing a measurement's name, or its place on the drawing, clears its number. Changing only its instructions doesn't, so **instructions that are rewritten to mean another length keep the old number.** To ask for another length, change the name too. A number whose measurement was renamed under an earlier release also stays as it is.

## Known limits
- Two measurements can't have names that differ only in capitals, spacing or characters that show nothing. But **letters that merely look alike stay different,** such as a Latin "o" and a Cyrillic "о", so a ticket can still have two names that read the same. A pair that an earlier release allowed also stays, and that sheet can't be copied.
- On a phone, "Same twice" beside a long length can squeeze a measurement's name into a column of letters.
- A right-to-left override in an owner's name can reverse the words after it, including the date on the cutting ticket.
- A measurement with a right-to-left name can part a length from its unit, as in the note that it was saved.
- When a sailmaker sends, cuts or cancels a sail for their own boat, the colleague who started it gets the mail that's worded for the owner.

## Starting it

    ADMIN_EMAIL=you@example.com ADMIN_PASSWORD=a-long-password stet run --watch

Open http://127.0.0.1:8081 and sign in as that admin, who is the first sailmaker. Invite an owner under People, add their boat under Boats, and start a sail. Owners can also join and add boats by themselves. `stet run` prints the mail that it would send. It starts without those two settings too, but then there's no sailmaker. It needs Node 22.15 or later.

    stet prove --thorough
    stet test --thorough --scripts

## What's proved
The proofs take Stet's store and sign-in at their word, and say nothing of a call that panics. The page is only tested. That includes turning what's typed into a length, asking for the measurement that was chosen, keeping it in hand, saving the answer under that one, and sending back the numbers that it showed. Below, a *mark* is "Same twice", and a *sheet* is a sail's list of measurements, ranges and checks.

For every change that the server can make, including by a call that's added later (src/state.stet, src/sail_rules.stet):
- An owner changes only their own boats and sails. Neither changes hands, a sail stays on its boat, and a boat that has sails isn't removed.
- An owner who has 25 boats can't add another.
- Only a boat's owner enters its numbers, marks one as "Same twice" or signs them off. A number is saved only for a measurement on the sheet, and a measurement that the loft adds starts with none.
- A change that moves a number by more than 5 mm, or 3/16 in on a sail in feet and inches, leaves it with no mark. Nothing limits how far a run of smaller changes moves it. A mark also goes when its number is cleared or its instructions change, and a measurement's first number never has one.
- No number stays through a change to its measurement's name or its place on the drawing, even on a sailmaker's own boat. Which spellings count as the same name is only tested.
- A sheet never takes a new name that counts as the same as another of its measurements', whether by adding, renaming or copying. That other names are let in is only tested.
- On another's boat, a sailmaker clears a number only by canceling the sail, removing its measurement, or changing that one's name or place. They clear a mark only in those ways, or by changing that one's instructions.
- Only a sailmaker starts or cancels a sail, changes its sheet, or marks it as cut. A sail that's been sent never goes back to being a draft.
- Nobody signs off until every measurement is in and every check passes.
- No sail is signed off or cut with a number outside its range, unless that very number has been accepted against that very range.
- Only a sailmaker accepts a number, under their own name, and only one that was already "Same twice". Accepting changes no number and nothing on the sheet, so it makes no check pass. A new sail has no acceptances.
- An acceptance goes when its number or its range changes or goes, or its mark goes, and no change to a number or the sheet brings one back. An owner ends one only by changing or clearing its number. That it outlasts a sailmaker's other edits is only tested.
- A change to a number, an acceptance or the sheet leaves the sail with no sign-off. A sign-off is given for what was already saved, and is never rewritten. It doesn't cover the sail's name or the boat's details, which can change until the cut.
- A sail is cut only if it was signed off, and on just those numbers. That they're still the sail's numbers is also checked on every call, and the proof relies on that.
- A cut saves who made it, when, the boat's details and the names of that day. A sail that's been cut is never changed or deleted, and its history only grows.

For the functions that decide (share/checking.stet, share/asking.stet):
- A check with a missing measurement never passes. Any other passes exactly when it's within its tolerance, though "fits within" passes however much is to spare.
- A number is unexpected exactly when it's outside its range, whose ends count as inside, and isn't accepted against it.
- A measurement's failures are counted exactly: one for each failing check that uses it, and one more if it's unexpected. Of those with no mark, the one with the most failures is chosen to be taken again. A tie goes to the one in the fewest passing checks, and a further tie is only tested.
- If none of those has a failure, the first measurement on the sheet that has no number is chosen, if there is one.

For today's calls (src/promises.stet, src/measuring.stet, src/sign_offs.stet, src/sails.stet, src/history.stet, src/access.stet):
- A number that isn't refused is saved as it came, under the name and place that came with it, and changes no other on its sheet. A sail's page is sent the numbers that are saved.
- A reading leaves its number marked "Same twice" exactly when it's within 5 mm, or 3/16 in, of the number that stood, and that number had a mark or a failure. It changes no other mark. That nothing but a reading gives a mark is only tested.
- A range is saved as it came. What's saved as accepted is the number, the range and the reason that came with the call, and taking it back leaves none.
- A sail's page is told "Loft to decide" exactly when it's being measured and an unexpected number is "Same twice". The lists' statuses are only tested.
- What's saved as signed off or as cut is the sheet, the numbers and the acceptances that came with the call.
- An owner is let in to their own sail from when it's sent until it's cut. If a sail is ready to sign off or cut, and the screen is up to date, its numbers are never the reason for a refusal. That the whole call then goes through is only tested.
- What's sent for a cut sail's page and ticket doesn't change when its boat is edited or anyone is renamed. This leaves out a sail that was cut by the first release, which saved no names.
- Each message that an owner writes while their sail is signed off and not cut queues a mail. Whom it goes to, that it's sent, and that the review before cutting shows the message are only tested.
- Each history entry that's sent to a page is labeled as the owner's exactly when its saved author owns the boat. That the true author is saved is checked on every call.
- An owner is refused a draft, and another's boat or sail. A call about another's gets the very refusal that it would if there were no such thing. Other people's boats and sails make no difference to the reply when an owner asks for one sail's numbers. Nor do other people's boats when they ask for one boat's details.
- The boats that are found for an owner's lists are all of theirs and no others. No query can look inside a saved sail or its history unless it's for that owner or a sailmaker. That no list, history or mail gives away anything else is only tested.

## What's only checked as it runs
A change is refused if it breaks one of these, but no proof says that no call tries to.
- Only a sailmaker sets someone else's name.
- An owner writes only in their own sails' history, and each entry has its true author and time.
- A check compares only what's on its sheet, and each row of a sheet has an id of its own.

The proofs about changes don't cover rows that another release saved. A new release tests those against `State.invariants`, and doesn't start if one fails.

## What's only tested
All the rest, including that each allowed action works, that a visitor sees nothing, who gives out roles, everything on the page, when a range is shown, reading, showing and converting lengths, the standard sheets, what the history says, the mail and the accounts.

src/state.tests breaks each rule on purpose, since one that allows too much would be proved too. src/sail.tests compares the server with a plain model on generated steps, and races changes against a sign-off and a cut. src/access.tests plays scenes with and without another owner's boat, sail or number, and compares all that an outsider is sent. src/measuring.tests changes a sail while its owner is measuring or is on another screen, and checks where their number goes. It also draws what they type during a slow save, though nobody has tried that on a real phone. src/sign_offs.tests draws messages and sign-offs, and checks the mail and the review before cutting. src/sheets.tests draws other ways to type one name. src/acceptances.tests races acceptances against a reading and a cut. src/history.tests draws names and roles and checks each entry's mark, though nobody has tried that with a real screen reader. src/notices.tests draws who has left the loft, and when, and checks who is mailed. Other tests cover screens that are out of date, the widest names and lengths, lost replies and crashes.

The standard sheets' wording and tolerances are ours, so have a sailmaker review them.

## The code
- share/ has the lengths, the sheets and the checks, which both sides use.
- src/ is the server. Start at state.stet, and at access.stet, which says who may do what.
- site/ is the page, which starts in site/src/app.stet.

The page uses Stet's look, data_table, sortable, combobox, dialog, menus, tabs, toasts and icons. A sail's measurements are a list of buttons and not a data_table, since they keep the sailmaker's order and each one opens a form. Accepted numbers are notes under the table and not columns of it, which wouldn't fit a phone. We left zoomable, since the drawing has no finer detail to show, and diff_view, since a change is one number and not a text. The history doesn't use relative_time, which gives the exact time only to a mouse. Nothing needs uploads or shortcuts.

## Putting it online
Stet's pages are experimental, and `stet doc KNOWN.pages` lists their known bugs.

For a hosting service, run `stet release --verify --target x86_64-linux-gnu` and then `stet deploy docker`, which adds a Dockerfile and out/backup. Ship everything in out/, and give it these settings. `stet doc DEPLOY BACKUPS` has the rest.
- HOST=0.0.0.0 serves other machines, and PORT is 8080 by default. HOSTS lists the names that people call it by, separated by commas, such as notes.example.com or a router's nas.lan or nas.fritz.box. The server refuses any other, apart from an address or a local name such as localhost.
- STET_BEHIND_PROXY=https says that a proxy in front of it handles TLS. With no proxy, as on a local network, set it to `none`. Passwords and cookies then travel unencrypted.
- DATA is the folder that it saves in, which has to be on a disk that lasts. After the first start, set DATA_THERE=1, so that it won't start empty if that disk is missing. Back it up with `out/backup --from FOLDER --to NEW_FOLDER`, and never with cp.
- ADMIN_EMAIL and ADMIN_PASSWORD add an admin. Admins give out roles, and can demote or disable each other. Use an address that's yours, since its mail can reset the password. If no admin can sign in, a new address adds another.
- SMTP is the mail relay's HOST:PORT, and SMTP_LOGIN is user:password@HOST if it needs a login. MAIL_FROM is the sender's address, and SITE_URL is where a mail's links lead.
