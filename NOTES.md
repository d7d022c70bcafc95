# Notes

## Open questions about the spec
- Should a sheet that has two measurements under one name, from an earlier release, be copied to a new sail? We refuse it, since the new sail's ticket would have the pair too. So if that sail has been cut, and can't be renamed, its sheet can never be copied.

## Rules that must always hold
Who may see and do what:
- A visitor sees nothing but the sign-in form.
- An owner sees and changes only their own boats, and those boats' measurements. They can't tell that anyone else's exist.
- Only a boat's owner enters its numbers, marks one as "Same twice" or signs them off. A sailmaker never enters or corrects a number on another's boat.
- A sailmaker sees every boat and sail. Only a sailmaker starts a sail, writes its list of measurements and checks (its *sheet*), cancels it, or marks it as cut.
- Only a sailmaker sets a range or accepts a number. Accepting never changes a number or makes a cross-check pass.
- Nobody can make a history entry look as if it came from the other side. Every entry is marked "Owner" if its author owns that boat, and "Loft" otherwise, in a way that no name can imitate, on screen or read aloud.
- An admin is a sailmaker who also gives out roles.
- A boat never changes hands, and a sail never moves to another boat, or goes back to being a draft.

Measuring and cutting:
- A check with a missing measurement never passes. It isn't a failure when choosing what to ask for.
- The owner is asked first for the measurement with the most failures, which are its failing checks, and one more if it's "Unexpected". That's unless it's marked "Same twice". The asking then moves on, and the checks still fail until something changes.
- A number is "Same twice" only if its owner's last two readings of it were *close*, which is no more than 5 mm apart, or 3/16 in on a sail in feet and inches.
- The number that stands is just what the owner last entered, and never an average or a rounding.
- What an owner types is only ever saved for the measurement that they were shown as they typed it, and only they choose when another takes its place.
- A number is only ever shown, signed off or cut under the name and the place on the drawing that it was taken for. Changing a measurement's name, or its place in any way, clears its number and its "Same twice", and no other's. Changing it back restores nothing.
- A sheet never takes a new name that differs from another of its measurements' only in capitals, spacing or characters that show nothing.
- Changing only a measurement's instructions keeps its number, and clears its "Same twice". A sailmaker clears a number or a mark only in those two ways, or by removing its measurement.
- Nobody signs off until every measurement is in and every check passes.
- No sail is signed off or cut with a number outside its range, unless a sailmaker has accepted that very number against that very range.
- An acceptance is for the number and the range that the sailmaker was looking at. It ends when either changes or goes, when the "Same twice" goes, or when a sailmaker takes it back before the cut. Changing things back doesn't restore it, and it's never copied.
- A sign-off is for the exact numbers, sheet and acceptances that the owner was looking at. Changing a number, a measurement, a range or a check withdraws it, and so does the end of an acceptance.
- A sail is cut only on the numbers that its owner signed off, and that the sailmaker was looking at.
- A sailmaker's review before cutting always shows whether the owner has written since signing off.
- Once a sail is cut, its record never changes and is never deleted. That includes the boat's details and the names on its ticket.

## Other rules that a user would notice
- There's one loft to a server.
- Anyone can join as an owner. Sailmakers can invite and disable owners. Nothing limits an owner's messages or the mail that they set off, so one who floods the loft gets disabled. An invitation can't be withdrawn while its invitee has a boat.
- An owner can add boats until they have 25, and a sailmaker can add any number for them. Nothing limits the accounts, and some 4,000 with 25 boats each would stop the loft's first screen from loading.
- An owner or a sailmaker can edit a boat, and can remove one that has no sails. A draft counts, so an owner can learn that way that there is one.
- A new sail is a draft, which its owner can't see until a sailmaker sends it. An empty sheet can't be sent, and a sent one can't be emptied.
- A sail takes its units from its boat when it's started, and keeps them. Lengths are whole millimeters or sixteenths of an inch, from 1 to 200,000 of them. Zero isn't a length.
- A check says that some lengths add up to another, fit within another, or make a right angle with a given diagonal. A gap that equals the tolerance passes, and a diagonal is first rounded to the tape's nearest mark.
- "Fits within" looks in one direction only. The standard mainsail has no other check on "Mast to backstay", so without a range 40.2 m passes for 4.02 m.
- A sheet has up to 100 measurements, each with its own name, and up to 100 checks. A measurement can't be removed while a check uses it, and takes its number with it.
- When measurements' names are compared, capitals, spaces at the ends and characters that show nothing are ignored, and any run of white space counts as one space. A rename that changes only those keeps the number.
- A sail that got two measurements of one name under an earlier release keeps both, with their numbers, and can still be edited, signed off and cut. Its sheet can't be copied.
- Swapping a measurement's two ends, or putting it on the drawing or taking it off, changes its place.
- A number whose measurement was renamed or moved under a release that didn't clear it stays, since old data doesn't say what kind of edit was made.
- A measurement that no check uses is still needed for the sign-off.
- A sailmaker may give any measurement a range, change it or remove it. Both ends are needed, they may be equal, and both count as inside. Standard sheets have none.
- Changing a range keeps the number and its "Same twice", and doesn't interrupt an owner who is typing one. A range stays when its measurement is renamed or moved, and goes when that's removed.
- The owner's screen shows a range only while its measurement has a number, and the history never gives one. It isn't a secret, though: their browser is sent it, and a sailmaker sees their own boat's in the sheet's editor.
- A number outside its range is saved, and marked "Unexpected", with the range and how far over or under it is. The sail is then "Checks failing".
- Once an unexpected number is "Same twice", any sailmaker may accept it, even on their own boat, with a reason of up to 200 characters that isn't blank. It's then marked "Accepted", and its range is no longer a failure. To change the reason, take it back and accept it again.
- Both reviews and the cutting ticket show each accepted number with its range, the reason, and who accepted it, under their name at the time. The history records each acceptance, with its number and reason, and each ending.
- While any unexpected number is "Same twice" and not accepted, the sail is "Loft to decide", whatever else is failing or missing. The owner is told which numbers, and can go on measuring. The loft's first screen counts those sails apart from the ones that are with their owners or failing, and lists them just after the ones that are ready to cut.
- Wherever a length is entered, all of it shows, on any screen from 360 px up.
- A length or a tolerance is never split across lines, or parted from its unit. What people type is shown as they typed it. Messages and instructions keep every space, and messages are written and shown in a font of fixed width, so that columns line up.
- A copied sheet comes without its numbers. If the units differ, its tolerances go to the nearest mark, up to the limit of 10,000 marks, and its ranges to the nearest mark that's a valid length.
- Of measurements with equally many failures, the one in the fewest passing checks is asked for first, and then the first on the sheet. Being inside a range isn't a passing check. Missing ones come after those, in the sheet's order.
- A close reading marks its number "Same twice" if the measurement had a failure just before, and keeps a mark that's there. Any other reading takes the mark away. A measurement that has no number has nothing to be close to, whatever it had before.
- The allowance is the same for every measurement, and isn't a setting. Each reading is compared with the one before it, so a run of close ones keeps the mark however far it drifts.
- A close reading that differs is still a change of number. Checks and ranges go by it, it withdraws the sign-off, and it ends the number's acceptance. If it's outside its range and keeps the mark, the loft has to decide again.
- When a close reading changes the number and leaves it marked, the history has one entry for it, which gives both lengths and says that they count as the same. An acceptance or a sign-off that it ends has its own entry.
- A sailmaker who is asked to accept a number is told that its last two readings were within 5 mm, or 3/16 in. That's in the banner, and in the dialog for as long as the number is "Same twice".
- If something else comes to be needed first while the owner is measuring, they get a button to go on to it.
- In one browser tab, the measurement that the owner picked or was asked for stays in hand until they save or clear its number, pick another, or press that button. It outlasts a reload and a visit to another screen, though unsaved digits may not. A new tab, or a sign-in after signing out, starts with what's needed first.
- What's typed in a form while its number is being saved isn't taken, and the owner is told. If they're still typing when the save ends, the next measurement waits until they've paused for a second. If they've left that measurement and come back to it by then, it stays in hand.
- If the measurement that the owner has in hand gets another name or place, even while they're on another screen, what they've typed is dropped, and they have to press a button before they can enter it.
- Entering the same number again, saving a form unchanged, or changing a sail's name or date keeps the sign-off. Reordering the sheet withdraws it. Changing a number back doesn't restore it.
- An owner can take back their sign-off until the sail is cut.
- Marking a sail as cut can't be undone. Only then is there a cutting ticket, so that a printed one can't go out of date.
- Boats and people may be renamed after a cut. The cut sail's page and ticket keep the names that it was cut under, and lists show today's. A sail that the first release cut saved no names, so it shows today's everywhere.
- Canceling a sail deletes its numbers and its history.
- A due date is only a reminder. A sail that isn't cut shows as late from the next day.
- A sail's history begins when it's sent. Messages can be written from then on, even after the cut. Each entry keeps the name that its author had at the time, and two people may have the same name. All that a sailmaker does to their own boat's sail is marked "Owner".
- The owner is mailed when the loft sends, cuts or cancels their sail, withdraws its sign-off, or writes. The sailmaker who started it is mailed when the owner signs off, withdraws that, or writes. A run of messages from one person, each within an hour of the last, sends one mail, except that each of the owner's sends its own while the sail is signed off and not cut.
- The review before cutting shows the owner's five newest messages since the sign-off that stands, newest first, and says if there are more. A message doesn't withdraw the sign-off or stop the cut.
- That sailmaker is also mailed when the owner's reading makes the sail "Loft to decide", even if the number already had its mark, and the owner when a sailmaker's acceptance or edit ends that. No other way into or out of it sends a mail of its own.
- An edit that clears a number mails nobody for that. The sail shows the number as missing, and its history says why.
- While that sailmaker is disabled or is no longer a sailmaker, each of their mails goes once to every admin who can sign in. That's judged when the mail is sent, and leaves out an admin who is only invited. It holds even if they started the sail for their own boat.
- A run of messages doesn't start afresh when the sailmaker leaves, so unless the sail is signed off and not cut, the admins aren't told of one that comes within an hour of one that the sailmaker was told of.
- Nobody is mailed about their own action. So if the only admin is the boat's owner, and its sailmaker has left, nobody is mailed.
