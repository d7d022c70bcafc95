# Measure Before We Cut

This is a web app for a sail loft. It collects a boat owner's measurements, and catches the ones that disagree with each other before any cloth is cut.

A sailmaker sends the owner a *sheet*, which lists what to measure and how the lengths should agree. It may also give the range that the loft expects of each. The owner types in the numbers at the dock, in meters or in feet and inches, and is sent back to the one that's likeliest to be wrong. Once everything agrees, the owner signs off, and the sailmaker marks the sail as cut and prints its ticket. There are standard sheets for three kinds of sail, and each sail has a history with messages. NOTES.md has the rules in full.

## From starting the server to a cutting ticket
You'll play both Sam, the sailmaker, and Ann, who owns a boat. You need Stet, and Node 22.15 or later. Start the server from this folder:

    ADMIN_EMAIL=sam@example.com ADMIN_PASSWORD=a-long-password stet run

1. **Sam signs in.** Open http://127.0.0.1:8080, and sign in with that address and password. That makes you the admin, who is also the first sailmaker. Under "Account", change your name to Sam.
2. **Sam invites Ann.** Under "People", press "Invite someone", and invite Ann at ann@example.com.
3. **Ann gets in.** No mail relay is set, so the server prints each mail in its terminal, and sends none. Look there for these lines:

       mail: not sent, to "ann@example.com": "You're invited"
       mail:   "http://127.0.0.1:8080/reset#…"

   Open that link in a private window, so that Sam stays signed in. Choose a password, and sign in with it as ann@example.com. An owner can also join by "Create an account", and the code that it asks for is printed in the same way.
4. **Ann adds her boat.** Press "Add a boat", name it Tern, and leave its tape in meters.
5. **Sam sends the sheet.** Under "The loft", press "Start a sail", name it Mainsail, and press "Create draft". It has the standard mainsail's sheet, which Ann can't see yet. Press "Send to Ann".
6. **Ann measures, and makes a slip.** Under "My boats", press "Measure". Type each of these as it's asked for, and press "Save".

   | She's asked for | She types | What happens |
   |-|-|-|
   | Masthead to deck | 11.450 | |
   | Luff | 10.530 | This is the slip, since the tape read 10.350. |
   | Leech | 10.860 | |
   | Boom height | 1.100 | Luff and Boom height should add up to Masthead to deck, so that check says "Fails: 11.630 m against 11.450 m, 180 mm over." |
   | Masthead to deck, again | 11.450 | It's now "Same twice", so the fault lies elsewhere. |
   | Luff, again | 10.350 | The check passes. |
   | Foot | 3.280 | |
   | Band to boom end | 0.170 | |
   | Boom length | 3.450 | |
   | Mast to backstay | 4.020 | The page says "Everything agrees". |

7. **Ann signs off.** Press "Review and sign off", and then "Sign off these numbers".
8. **Sam cuts.** Press "Review and cut", and then "Mark as cut". The cutting ticket appears, ready to print, with all eight lengths and Luff at 10.350 m.

All of this is saved in the folder data/, so delete that to start afresh.

## What you can rely on
These are proved, which means that Stet has shown them to hold for every input, and not just for those that were tried.
- **A check with a missing measurement never passes,** and nobody signs off until every measurement is in and every check passes.
- **A sail is cut only on the exact numbers that its owner signed off.** Changing a number or the sheet withdraws the sign-off, and a sail that's been cut never changes. The numbers are also compared on every cut, and the proof relies on that.
- **No number outside its range is signed off or cut,** unless a sailmaker has accepted that very number.
- **Only a boat's owner enters its numbers or signs them off.** An owner changes only their own boats and sails, and is refused another's as if it didn't exist.
- **The measurement with the most failures is chosen to be taken again,** leaving aside those that are "Same twice".

Everything on the page is only tested. That includes turning what's typed into a length, asking for the measurement that was chosen, saving the answer under that one, and showing the right numbers in a review or on the ticket. The accounts, what the history says and who gets a mail are only tested too. "The proofs and tests in detail", below, gives the rest.

To run the proofs and the tests, which take some minutes each:

    stet prove --thorough
    stet test --thorough --scripts

## Known limits
A wrong number can still be cut:
- Instructions that are rewritten to mean another length keep the old number. To ask for another length, change the measurement's name too. A number whose measurement was renamed or moved under an earlier release also stays as it is.
- A check that one length "fits within" another looks in one direction only. The standard mainsail has no other check on "Mast to backstay", and standard sheets have no ranges, so 40.2 m passes for 4.02 m until you give it one.
- The standard sheets' wording and tolerances are ours, so have a sailmaker review them.

Mail can be missing or wrong:
- A sail can be waiting on someone who hasn't been mailed. That happens when every number in a failing check is "Same twice", when the loft adds or renames a measurement before the sign-off, and when a new range makes the sail "Loft to decide".
- A mail that the relay refuses is only logged, so the loft can wait on an owner who never heard of the sheet.
- When a sailmaker sends, cuts or cancels a sail for their own boat, the colleague who started it gets the mail that's worded for the owner.

Names can mislead:
- Two measurements can't have names that differ only in capitals, spacing or characters that show nothing. But letters that merely look alike stay different, such as a Latin "o" and a Cyrillic "о", so a ticket can still have two names that read the same. A pair that an earlier release allowed also stays, and that sheet can't be copied.
- On a phone, "Same twice" beside a long length can squeeze a measurement's name into a column of letters.
- A right-to-left override in an owner's name can reverse the words after it, including the date on the cutting ticket.
- A measurement with a right-to-left name can part a length from its unit, as in the note that it was saved.

## The proofs and tests in detail
The proofs take Stet's store and sign-in at their word, and say nothing of a call that panics. Those about changes don't cover rows that another release saved. A new release tests such rows against `State.invariants`, and doesn't start if one fails.

### Proved of every change
These hold even for a call that's added later. They're in src/state.stet and src/sail_rules.stet.
- **Boats.** No boat or sail changes hands, a sail stays on its boat, and a boat that has sails isn't removed. An owner who has 25 boats can't add another.
- **Sheets.** Only a sailmaker starts or cancels a sail, changes its sheet, or marks it as cut. A sail that's been sent never goes back to being a draft. A sheet never takes a new name that counts as the same as another of its measurements'. Which spellings count as the same, and that other names are let in, are only tested.
- **Numbers.** A number is saved only for a measurement on the sheet, and a new measurement starts with none. No number stays through a change to its measurement's name or its place on the drawing. On another's boat, a sailmaker clears a number only in that way, or by removing the measurement or the sail.
- **"Same twice".** Only the owner makes a number "Same twice", and a measurement's first number never is. That ends when the number is cleared, its instructions change, or one change moves it by more than 5 mm, or 3/16 in. Nothing limits a run of smaller changes. On another's boat, a sailmaker ends it only by clearing the number or changing its instructions.
- **Acceptances.** Only a sailmaker accepts a number, under their own name, and only one that was already "Same twice". Accepting changes no number and nothing on the sheet. An acceptance ends with its number, its range or its "Same twice", and changing things back doesn't restore it. A new sail has none, and an owner ends one only by changing or clearing its number. That it outlasts a sailmaker's other edits is only tested.
- **Sign-offs.** A sign-off is given for what was already saved, and is never rewritten. A change to an acceptance withdraws it too. It doesn't cover the sail's name or the boat's details, which can change until the cut.
- **Cuts.** A cut saves who made it, when, and the boat's details and the names of that day. The sail is then never deleted, and its history only grows.

### Proved of the functions that decide
These are in share/checking.stet and share/asking.stet.
- A check that has all its measurements passes exactly when it's within its tolerance, though "fits within" passes however much is to spare.
- A number is unexpected exactly when it's outside its range, whose ends count as inside, and isn't accepted against it.
- A measurement has one failure for each failing check that uses it, and one more if it's unexpected. A tie for the most goes to the one in the fewest passing checks, and a further tie is only tested. If nothing is to be taken again, the first measurement that has no number is chosen.

### Proved of today's calls
Most of these are in src/promises.stet, and the rest stand on the functions that they're about.
- **Saving.** A number that isn't refused is saved as it came, under the name and place that came with it, and changes no other on its sheet. A range, an acceptance, a sign-off and a cut are each saved as they came, and taking back an acceptance or a sign-off leaves none. A sail's page is sent the numbers that are saved.
- **A second reading** leaves its number "Same twice" exactly when it's within 5 mm, or 3/16 in, of the number that stood, and that one had a failure or was "Same twice". It leaves every other number's as it was. That nothing but a reading does it is only tested.
- **"Loft to decide"** is sent to a sail's page exactly when it's being measured and an unexpected number is "Same twice". The lists' statuses are only tested.
- **Being let in.** An owner is let in to their own sail from when it's sent until it's cut. If a sail is ready to sign off or cut, and the screen is up to date, its numbers are never the reason for a refusal. That the whole call then goes through is only tested.
- **A cut sail's page** is sent the same after its boat is edited or anyone is renamed. This leaves out a sail that was cut by the first release, which saved no names.
- **Each message from an owner** queues a mail while their sail is signed off and not cut. Whom it goes to, that it's sent, and that the review before cutting shows the message are only tested.
- **Each history entry** is sent as the owner's exactly when its saved author owns the boat.
- **Refusals.** An owner is refused a draft, and a call about another's boat or sail gets the refusal that it would if there were no such thing. Other people's boats and sails make no difference to the reply about one sail's numbers, and nor do their boats to one boat's details.
- **An owner's lists** start from all of their boats and no others. No query can look inside a saved sail or its history unless it's for that owner or a sailmaker. That no list, history or mail gives away anything else is only tested.

### Only checked as it runs
A change is refused if it breaks one of these, but no proof says that no call tries to.
- Only a sailmaker sets someone else's name.
- An owner writes only in their own sails' history, and each entry has its true author and time.
- A check compares only what's on its sheet, and each row of a sheet has an id of its own.

### Only tested
All the rest is only tested, including that each allowed action works, that a visitor sees nothing, who gives out roles, and how lengths are read, shown and converted. Nobody has tried a real phone or a screen reader. Besides a scene for each feature, there are these tests in src/:
- state.tests breaks each rule on purpose, since one that allows too much would be proved too.
- sail.tests compares the server with a plain model on generated steps. It and acceptances.tests also have several people act at once.
- access.tests plays scenes with and without another owner's boat, sail or number, and compares all that an outsider is sent.
- in_hand.tests and slow_saves.tests generate what may happen while an owner measures, and check where their number goes.
- notices.tests, sign_offs.tests, history.tests and sheets.tests generate who has left the loft, runs of messages, people's names and ways to type a measurement's name.

## The code
- share/ has the lengths, the sheets and the checks, which both sides use.
- src/ is the server. Start at state.stet, and at access.stet, which says who may do what.
- site/ is the page, which starts in site/src/app.stet.

AGENTS.md says how to work on it. With `stet run --watch`, the page follows your edits, and is at port 8081. A printed mail's link still says 8080 then, so change that before you open it.

The page uses Stet's look, data_table, sortable, combobox, dialog, menus, tabs, toasts and icons. A sail's measurements are a list of buttons and not a data_table, since they keep the sailmaker's order and each one opens a form. Accepted numbers are notes under the table and not columns of it, which wouldn't fit a phone. We left zoomable, since the drawing has no finer detail to show, and diff_view, since a change is one number and not a text. The history doesn't use relative_time, which gives the exact time only to a mouse. Nothing needs uploads or shortcuts.

## Putting it online
Stet's pages are experimental, and `stet doc KNOWN.pages` lists their known bugs.

For a hosting service, run `stet release --verify --target x86_64-linux-gnu` and then `stet deploy docker`, which adds a Dockerfile and out/backup. Ship everything in out/, and give it these settings. `stet doc DEPLOY BACKUPS` has the rest.
- HOST=0.0.0.0 serves other machines, and PORT is 8080 by default. HOSTS lists the names that people call it by, separated by commas, such as notes.example.com or a router's nas.lan or nas.fritz.box. The server refuses any other, apart from an address or a local name such as localhost.
- STET_BEHIND_PROXY=https says that a proxy in front of it handles TLS. With no proxy, as on a local network, set it to `none`. Passwords and cookies then travel unencrypted.
- DATA is the folder that it saves in, which has to be on a disk that lasts. After the first start, set DATA_THERE=1, so that it won't start empty if that disk is missing. Back it up with `out/backup --from FOLDER --to NEW_FOLDER`, and never with cp.
- ADMIN_EMAIL and ADMIN_PASSWORD add an admin. Admins give out roles, and can demote or disable each other. Use an address that's yours, since its mail can reset the password. If no admin can sign in, a new address adds another.
- SMTP is the mail relay's HOST:PORT, and SMTP_LOGIN is user:password@HOST if it needs a login. MAIL_FROM is the sender's address, and SITE_URL is where a mail's links lead.
