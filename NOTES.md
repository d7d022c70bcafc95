# Notes

A sail's *sheet* is its list of measurements, ranges and checks. A *step* is the least that its tape can show, which is a millimeter or a sixteenth of an inch.

## Rules that must always hold
Who may see and do what:
- A visitor sees nothing but the sign-in form.
- An owner sees and changes only their own boats, and those boats' measurements. They can't tell that anyone else's exist.
- Only a boat's owner enters its numbers, makes one "Same twice" or signs them off. A sailmaker never enters or corrects a number on another's boat.
- A sailmaker sees every boat and sail. Only a sailmaker starts a sail, writes its sheet, accepts a number, cancels the sail or marks it as cut. An admin is a sailmaker who also gives out roles.
- Every history entry is marked "Owner" if its author owns that boat, and "Loft" otherwise, in a way that no name can imitate, on screen or read aloud.
- A boat never changes hands, and a sail never moves to another boat, or goes back to being a draft.

Measuring:
- A check with a missing measurement never passes. It isn't a failure when choosing what to ask for.
- The owner is asked first for the measurement with the most failures, which are its failing checks, and one more if it's "Unexpected". One that's "Same twice" isn't asked for again, though its checks fail until something changes.
- The number that stands is just what the owner last entered, and never an average or a rounding.
- Two readings are *close* if they're no more than 5 mm apart, or 3/16 in on a sail in feet and inches. A reading leaves its number "Same twice" just when it's close to the number that stood, and that one had a failure or was already "Same twice". So a run of close readings stays "Same twice" however far it drifts.
- What an owner types is only ever saved for the measurement that they were shown as they typed it, and only they choose when another takes its place.
- A number is only ever shown, signed off or cut under the name and the place on the drawing that it was taken for. Another name or place clears that number and its "Same twice", and changing it back restores nothing. Swapping its two ends, or putting it on the drawing or taking it off, gives it another place.
- New instructions keep a number, and clear its "Same twice". A sailmaker clears either only by those edits, or by removing its measurement.
- Two names are the same if they differ only in capitals, in spaces at their ends, in the kind or length of a run of white space, or in characters that show nothing. A sheet never takes a name that's the same as another of its measurements'. One that got such a pair under an earlier release keeps both, and can be edited, signed off and cut, but it isn't copied.

Signing off and cutting:
- Nobody signs off until every measurement is in and every check passes.
- No sail is signed off or cut with a number outside its range, unless a sailmaker has accepted that very number against that very range.
- An acceptance is for the number and the range that the sailmaker was looking at, and never changes a number or makes a check pass. It ends when either changes or goes, when the "Same twice" goes, or when a sailmaker takes it back before the cut. Changing things back doesn't restore it, and it's never copied.
- A sign-off is for the exact numbers, sheet and acceptances that the owner was looking at. Any change to those withdraws it, even a close reading that differs or a new order of the measurements, and changing them back doesn't restore it.
- A sail is cut only on the numbers that its owner signed off, and that the sailmaker was looking at.
- A sailmaker's review before cutting always shows whether the owner has written since signing off.
- Once a sail is cut, its record never changes and is never deleted. That includes the boat's details and the names on its ticket.

## Other rules that a user would notice
People and boats:
- There's one loft to a server.
- Sailmakers can disable owners. Nothing limits an owner's messages or the mail that they set off, so one who floods the loft gets disabled. An invitation can't be withdrawn while its invitee has a boat.
- A sailmaker can add any number of boats for an owner. Nothing limits the accounts, and some 4,000 with 25 boats each would stop the loft's first screen from loading.
- An owner or a sailmaker can edit a boat, and can remove one that has no sails. A draft counts, so an owner can learn that way that there is one.

Sails and sheets:
- A sail takes its units from its boat when it's started, and keeps them. A length is from 1 to 200,000 whole steps.
- A sheet has up to 100 measurements and 100 checks. An empty one can't be sent, and a sent one can't be emptied. A measurement can't be removed while a check uses it, and takes its number and its range with it.
- A check says that some lengths add up to another, fit within another, or make a right angle with a given diagonal. A gap that equals the tolerance passes, and a diagonal is first rounded to the nearest step.
- A copied sheet comes without its numbers. If the units differ, its tolerances go to the nearest step, up to the limit of 10,000, and its ranges to the nearest step that's a valid length.
- A due date is only a reminder. A sail that isn't cut shows as late from the next day.
- Canceling a sail deletes its numbers and its history.

Ranges and acceptances:
- A sailmaker may give any measurement a range, change it or remove it. Both ends are needed, and they may be equal. Changing a range keeps the number and its "Same twice", and doesn't interrupt an owner who is typing. A range stays when its measurement is renamed or moved.
- The owner's screen shows a range only while its measurement has a number, and the history never gives one. It isn't a secret, though: their browser is sent it, and a sailmaker sees their own boat's in the sheet's editor.
- A number outside its range is saved, and shown as "Unexpected", with the range and how far over or under it is. The sail is then "Checks failing".
- While any unexpected number is "Same twice", the sail is "Loft to decide", whatever else is failing or missing. The owner is told which numbers, and can go on measuring. The loft's first screen counts those sails apart from the ones that are with their owners or failing, and lists them just after the ones that are ready to cut.
- Any sailmaker may accept such a number, even on their own boat, with a reason of up to 200 characters that isn't blank. The banner tells them how close its last two readings were, and so does the dialog while it's "Same twice". To change the reason, they take the acceptance back and give it again.
- An accepted number is shown as "Accepted". Both reviews and the cutting ticket give its range, the reason, and who accepted it, under their name at the time.

At the dock:
- Of measurements with equally many failures, the one in the fewest passing checks is asked for first, and then the first on the sheet. Being inside a range isn't a passing check. Missing ones come after those, in the sheet's order.
- In one browser tab, the measurement that the owner picked or was asked for stays *in hand* until they save or clear its number, pick another, or press the button that appears when something else is needed first. It outlasts a reload and a visit to another screen, though unsaved digits may not. A new tab, or a sign-in after signing out, starts with what's needed first.
- If the measurement in hand gets another name or place, even while the owner is on another screen, what they've typed is dropped, and they have to press a button before they can enter it.
- What's typed in a form while its number is being saved isn't taken, and the owner is told. If they're still typing when the save ends, the next measurement waits until they've paused for a second. If they've left that measurement and come back to it by then, it stays in hand.
- Wherever a length is entered, all of it shows, on any screen from 360 px up. A length or a tolerance is never split across lines, or parted from its unit.
- What people type is shown as they typed it. Messages and instructions keep every space, and messages are written and shown in a font of fixed width, so that columns line up.

The sign-off and the cut:
- Entering the same number again, saving a form unchanged, writing a message, or changing a sail's name or date keeps the sign-off. An owner can take it back until the sail is cut.
- The review before cutting shows the owner's five newest messages since the sign-off that stands, newest first, and says if there are more. They don't stop the cut.
- There's a cutting ticket only once a sail is marked as cut, so that a printed one can't go out of date.
- Boats and people may be renamed after a cut, and lists show today's names. A sail that the first release cut saved no names, so it shows today's everywhere.

The history:
- A sail's history begins when it's sent. Messages can be written from then on, even after the cut. Each entry keeps the name that its author had at the time, and two people may have the same name.
- A close reading that changes a number and leaves it "Same twice" is one entry, which gives both lengths and says that they count as the same. Each acceptance has an entry, with its number and reason. So has each acceptance or sign-off that ends, and each number that an edit clears.

Mail is sent about a sail for these reasons, and no others:
- The owner is mailed when the loft sends the sheet, cuts the sail, cancels one that was sent, withdraws the sign-off or writes, and when a sailmaker's acceptance or edit ends "Loft to decide".
- The sailmaker who started the sail is mailed when the owner signs off, withdraws that or writes, and when the owner's reading makes it "Loft to decide".
- A run of messages from one person, each within an hour of the last, sends one mail, even if its reader leaves the loft partway. But while the sail is signed off and not cut, each of the owner's messages sends its own.
- While that sailmaker is disabled or is no longer a sailmaker, each of their mails goes once to every admin who can sign in, even if they started the sail for their own boat. That's judged when the mail is sent, and leaves out an admin who is only invited.
- Nobody is mailed about their own action, even if that leaves nobody to mail.
