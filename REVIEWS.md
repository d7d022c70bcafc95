# Reviews

## 2027-01-09, at d25b0ef
I found four bugs, all in how the page shows things. I found no wrong number saved, signed off or cut, no lost data, and no way into another owner's boat.

**What I tried.** In scenes: double presses, lost replies and long outages while saving a reading; edits by someone else while a dialog is open to accept, cut, cancel, edit a measurement or set a range; odd lengths, tolerances and dates; a long history; and each gap that's listed below. With the built server and Chromium: a sail in feet and inches from sending to its printed ticket, with the server killed after the sign-off; a stranger's calls; and 100 measurements in 100 checks, where a save takes about 5 ms. I didn't try data from an earlier release, a real phone or a screen reader.

Below, Sam is a sailmaker, and has sent the standard mainsail to Ann, who owns Tern.

### Bugs, worst first
**1. An owner who measures in feet and inches can't read the length that they're about to save.**
- Input: Tern is measured in feet and inches. Ann opens the sail, types 37 ft and 10 in, and chooses 13/16.
- Right answer: the fields show 37, 10 and 13/16. The app is there to catch slips that are made at the dock, and NOTES.md says that what people type is shown as they typed it.
- What it did: on a phone 390 px wide, the fraction reads "+…", and so do 1/2 and 3/16. At 360 px the three fields read "3.", "1." and "+..", so 37 ft looks like 3 ft. Even at 1280 px, 13/16 reads "+ 1…" and 3/16 reads "+ 3…". The range dialog also shows "+…" at 390 px. The right number is saved.

**2. On a phone, "Same twice" squeezes a measurement's name into a column of letters.**
- Input: in feet and inches, Ann enters Masthead to deck 37 ft 6 13/16 in, Luff 32 ft 11 11/16 in and Boom height 3 ft 7 5/16 in. She's asked for Masthead to deck again, and enters the same.
- Right answer: the list shows "Masthead to deck" in whole words. It's a standard name, in a state that a single slip leads to.
- What it did: at 360 px the name takes seven lines, "Ma / sth / ea / d / to / de / ck". At 390 px it reads "Masthe / ad to / deck".

**3. An owner's name can reverse the date on the cutting ticket.**
- Input: Ann adds U+202E, the right-to-left override, to the end of her name. Sam cuts her signed sail.
- Right answer: "Ann, Mar 1, 2027, 9:00 AM". The ticket is the loft's record of when she signed, and can never be corrected.
- What it did: it shows "AnnMA 00:9 ,7202 ,1 raM ,". The rest of the line is also reversed in the page's heading and in its banner. The lengths aren't affected.

**4. A measurement with a Hebrew name parts a length from its unit.**
- Input: Sam renames Masthead to deck to "גובה התורן". Ann enters 11.450.
- Right answer: the toast has "11.450 m" in one piece. NOTES.md says that a length is never parted from its unit.
- What it did: from left to right, it shows 11.450, the name, and then "m".

### For the owner to decide
I saw each of these. They break no rule, but could hurt someone.
1. **"Don't cut yet" can go unheard.** Ann signs off and writes "Thanks". Fifty minutes later she writes "Don't cut yet". Nobody is mailed, and Sam's review before cutting shows no sign of a message. The admins aren't mailed either if Sam is disabled between two such messages.
2. **A sail can stall with nobody told.**
   - Every number in a failing check is "Same twice". Ann is told to talk it over, but Sam gets no mail, and his board counts the sail as "With their owners". Her first screen still offers "Measure again", though nothing is asked for.
   - Sam renames or adds a measurement before the sign-off. Ann now has a number to take, and gets no mail.
   - Another sailmaker gives a range that leaves out a number with an old mark. The sail is "Loft to decide" at once, with no mail to anyone, and Ann isn't asked to take it again.
3. **A reload changes what's asked for.** Ann picks Foot and goes to the boom, and her page is reloaded, as a phone may do by itself. It now asks for Masthead to deck, with no notice. If she doesn't read the heading, her 3.280 is saved as that.
4. **One trip with the tape can earn "Same twice".** Ann saves 10.000 for Luff, and the reply is lost. She reloads, is asked for Luff again, and retypes it. It's marked, and Sam may accept it.
5. **A marked number can drift any distance.** Thirty readings, each 5 mm longer, took Luff from 10.050 to 10.200, and it kept its mark. Sam is told only that the last two were within 5 mm.
6. **The wording can overstate a close reading.** With the range 3.800 to 4.300, Ann enters 4.301, 4.299 and 4.302. Her banner says "The same reading twice is outside the range", and Sam's mail says "the same unexpected number twice". Only one of the last two was outside.
7. **A sign-off doesn't cover which sail or boat it's for.** After it, Sam renamed "Mainsail" to "Storm trysail", and Ann renamed Tern to Gannet. The sail was cut under both new names, and the history has neither change.
8. **Two boats can look alike when a sail is started.** A stranger joins as "Ann" and adds "Tern". Sam is offered "Tern (Ann)" twice, with nothing to tell them apart.
9. **Canceling a signed sail deletes its messages and history.** The dialog mentions only the sheet and the numbers.

Two limits that the owner has already settled still hold. Without a range, 40.200 m for Mast to backstay is signed off and cut. So is an old number whose instructions were rewritten to mean another length.

## 2027-01-09, at 8fa4482
I looked where the review above didn't, and found three more bugs. The worst puts a length under the wrong measurement. I found no lost data, and no number cut that wasn't signed off.

**What I tried.** With the built server and Chromium:
- Data from the first release (ad9d182), with a sail at each stage, a queued mail and two pages left open. The data and the mail carried over, the owner's page still saved, and the sailmaker's asked for a reload before cutting. Going back to that release was refused.
- A journal that was cut short, and a second server on the same data. Both were refused.
- A mail relay that refuses or defers one address among good ones.
- A slow connection: typing during a save, and typing before the page's script has come.
- A ticket of 60 rows printed to PDF, printing in dark mode, other time zones, and the loft's screens at a phone's size.
- 15,000 boats with a draft each. The board's list takes 0.2 s, and searching the boat picker about 2 s.

In scenes: leaving a measurement and coming back, joining while invited, searching the board, and a sailmaker's own boat. I didn't try data from the releases in between, restoring a backup, a real phone or a screen reader.

Sam, Ann and Tern are as above.

### Bugs, worst first
**1. A length that's typed during a slow save lands under the next measurement.**
- Input: the server's replies take 3 s, as they may at a dock. Ann is asked for Masthead to deck, types 11.54 and presses Save. She sees her slip, clicks the field and types 11.45, while the heading still says "Masthead to deck".
- Right answer: 11.45 is kept for Masthead to deck, or she's told that it wasn't taken. NOTES.md says that a number is only ever shown under the name that it was taken for.
- What it did: the field went on showing 11.54. When the reply came, the heading became "Luff", with 11.45 in its field and no warning. One press of Save then left Masthead to deck at 11.540 m, and Luff at 11.450 m.
- In feet and inches, she types 37, Enter, Tab and 6, meaning 37 ft 6 in. Masthead to deck is saved as 37 ft 0 in, and Luff opens with 6 in its field for feet.
- If she presses Backspace or Enter during the wait, she's rightly told "The form was busy". I sent the keys as a keyboard does, so a phone's on-screen one may differ.

**2. A cutting ticket can show two lengths under one name.**
- Input: Sam adds a measurement named `Boom  height`, with two spaces, to the standard mainsail. Ann enters 1.900 for it and signs off, and Sam cuts.
- Right answer: the name is refused, or the two can be told apart. NOTES.md says that each measurement has its own name, and that what people type is shown as they typed it.
- What it did: the ticket has "Boom height 1.100 m" and "Boom height 1.900 m".
- Messages lose their spaces too. Under the headings `Port   Stbd`, a line that leaves Port blank with spaces is shown as "Car 0.300", so the number seems to be for Port.

**3. A sailmaker is mailed to go and measure someone else's boat.**
- Input: Sid is a sailmaker who owns a boat. Sam starts a mainsail for it, and Sid sends the sheet.
- Right answer: no mail, or one that's true. NOTES.md gives the mails for sending, cutting and canceling to the owner, and to nobody if it's their own action.
- What it did: Sam got "Your sail is ready to measure", which says "Sid has sent you what to measure", though only Sid can enter its numbers. Sam also gets "Your sail has been cut" or "Your sail has been canceled" when Sid does those.

### For the owner to decide
I saw each of these. They break no rule, but could hurt someone.
1. **Writing to the loft changes what's asked for.** Ann picks Foot, asks "Which band?" under "Messages and history", and goes back to "Numbers". It now asks for Masthead to deck, with no notice, and her 3.280 is saved as that if she doesn't read the heading. Going to "My boats" and back also loses her pick. NOTES.md says this only of a reload.
2. **Touching the instructions ends an acceptance, with no warning.** Luff is accepted, and the sail is "Ready to sign off". Sam adds a space to the end of its instructions, and the dialog says only that new instructions don't clear the number. The mark and the acceptance go, and the sail is "Checks failing". Sam can't accept it again until Ann has measured again, and she isn't mailed.
3. **Sam's last mail can say "ready to cut" when it isn't.** Ann signs off and takes it back, and the relay defers the first mail once. "A sign-off has been withdrawn" comes at once, and "A sail is ready to cut" five minutes later.
4. **A mail that the relay refuses is told only to the server's log.** So Sam can wait on an owner who never heard of the sheet.
5. **An owner can put their own lines in the loft's mail.** By calling the server directly, Ann gives herself a name with line breaks. Sam's next mail then opens with "Ann has signed off. Open" and a link of her choosing, above the real text.
6. **A disabled owner's sign-off still stands.** Sam disables Ann, who then can't take it back, and cuts. Nobody is mailed.
