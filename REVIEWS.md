# Reviews

## 2027-01-09, at d25b0ef
I found four bugs, all in how the page shows things. I found no wrong number saved, signed off or cut, no lost data, and no way into another owner's boat.

**What I tried.** In scenes: double presses, lost replies and long outages while saving a reading; edits by someone else while a dialog is open to accept, cut, cancel, edit a measurement or set a range; odd lengths, tolerances and dates; a long history; and each gap that's listed below. With the built server and Chromium: a sail in feet and inches from sending to its printed ticket, with the server killed after the sign-off; a stranger's calls; and 100 measurements in 100 checks, where a save takes about 5 ms. I didn't try data from an earlier release, a real phone or a screen reader.

Below, Sam is a sailmaker, and has sent the standard mainsail to Ann, who owns Tern.

### Bugs, worst first
**1. An owner who measures in feet and inches can't read the length that they're about to save.**
- Input: Tern is measured in feet and inches. Ann opens the sail, types 37 ft and 10 in, and chooses 13/16.
- Right answer: the fields show 37, 10 and 13/16. The app is there to catch slips that are made at the dock, and NOTES.md says that what people type is shown as they typed it.
- What it did: on a phone 390 px wide, the fraction reads "+…", and so do 1/2 and 3/16. At 360 px the three fields read "3.", "1." and "+..", so 37 ft looks like 3 ft. Even at 1280 px, 13/16 reads "+ 1…" and 3/16 reads "+ 3…". The range dialog also shows "+…" at 390 px. The right number is saved.

**2. On a phone, "Same twice" squeezes a measurement's name into a column of letters.**
- Input: in feet and inches, Ann enters Masthead to deck 37 ft 6 13/16 in, Luff 32 ft 11 11/16 in and Boom height 3 ft 7 5/16 in. She's asked for Masthead to deck again, and enters the same.
- Right answer: the list shows "Masthead to deck" in whole words. It's a standard name, in a state that a single slip leads to.
- What it did: at 360 px the name takes seven lines, "Ma / sth / ea / d / to / de / ck". At 390 px it reads "Masthe / ad to / deck".

**3. An owner's name can reverse the date on the cutting ticket.**
- Input: Ann adds U+202E, the right-to-left override, to the end of her name. Sam cuts her signed sail.
- Right answer: "Ann, Mar 1, 2027, 9:00 AM". The ticket is the loft's record of when she signed, and can never be corrected.
- What it did: it shows "AnnMA 00:9 ,7202 ,1 raM ,". The rest of the line is also reversed in the page's heading and in its banner. The lengths aren't affected.

**4. A measurement with a Hebrew name parts a length from its unit.**
- Input: Sam renames Masthead to deck to "גובה התורן". Ann enters 11.450.
- Right answer: the toast has "11.450 m" in one piece. NOTES.md says that a length is never parted from its unit.
- What it did: from left to right, it shows 11.450, the name, and then "m".

### For the owner to decide
I saw each of these. They break no rule, but could hurt someone.
1. **"Don't cut yet" can go unheard.** Ann signs off and writes "Thanks". Fifty minutes later she writes "Don't cut yet". Nobody is mailed, and Sam's review before cutting shows no sign of a message. The admins aren't mailed either if Sam is disabled between two such messages.
2. **A sail can stall with nobody told.**
   - Every number in a failing check is "Same twice". Ann is told to talk it over, but Sam gets no mail, and his board counts the sail as "With their owners". Her first screen still offers "Measure again", though nothing is asked for.
   - Sam renames or adds a measurement before the sign-off. Ann now has a number to take, and gets no mail.
   - Another sailmaker gives a range that leaves out a number with an old mark. The sail is "Loft to decide" at once, with no mail to anyone, and Ann isn't asked to take it again.
3. **A reload changes what's asked for.** Ann picks Foot and goes to the boom, and her page is reloaded, as a phone may do by itself. It now asks for Masthead to deck, with no notice. If she doesn't read the heading, her 3.280 is saved as that.
4. **One trip with the tape can earn "Same twice".** Ann saves 10.000 for Luff, and the reply is lost. She reloads, is asked for Luff again, and retypes it. It's marked, and Sam may accept it.
5. **A marked number can drift any distance.** Thirty readings, each 5 mm longer, took Luff from 10.050 to 10.200, and it kept its mark. Sam is told only that the last two were within 5 mm.
6. **The wording can overstate a close reading.** With the range 3.800 to 4.300, Ann enters 4.301, 4.299 and 4.302. Her banner says "The same reading twice is outside the range", and Sam's mail says "the same unexpected number twice". Only one of the last two was outside.
7. **A sign-off doesn't cover which sail or boat it's for.** After it, Sam renamed "Mainsail" to "Storm trysail", and Ann renamed Tern to Gannet. The sail was cut under both new names, and the history has neither change.
8. **Two boats can look alike when a sail is started.** A stranger joins as "Ann" and adds "Tern". Sam is offered "Tern (Ann)" twice, with nothing to tell them apart.
9. **Canceling a signed sail deletes its messages and history.** The dialog mentions only the sheet and the numbers.

Two limits that the owner has already settled still hold. Without a range, 40.200 m for Mast to backstay is signed off and cut. So is an old number whose instructions were rewritten to mean another length.
