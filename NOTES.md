# Notes

## Open questions about the spec
- **Is a check that lacks a measurement a "failure", when choosing what to ask for?** We say no. It never passes, and it holds up the sign-off, but it casts no doubt on the numbers that are already there.
- **What if the owner measures the likeliest culprit again, and gets the same number?** The spec would have us ask for it for ever. We ask for it first, and once it has come out the same twice, we go on to the other numbers in failing checks. The checks still fail until something changes.
- **May a sailmaker correct a number?** We say no, since the numbers are the owner's word. A sailmaker sends a message, or changes the check.
- **Is there one loft, or several?** One for each server. All of its sailmakers see all of its boats.

## Rules that must always hold
Who may see and do what:
- A visitor sees nothing but the sign-in form.
- An owner sees and changes only their own boats, and those boats' measurements. They can't tell that anyone else's exist.
- Only a boat's owner enters its numbers, and only they sign them off.
- A sailmaker sees every boat and sail. Only a sailmaker starts a sail, writes its list of measurements and checks (its *sheet*), cancels it, or marks it as cut.
- An admin is a sailmaker who also gives out roles.
- A boat never changes hands, and a sail never moves to another boat.

Measuring and cutting:
- A check with a missing measurement never passes.
- The owner is asked first for the measurement that's in the most failing checks.
- Nobody signs off until every measurement is in and every check passes.
- A sign-off is for the exact numbers and the exact sheet that the owner was looking at. Changing a number, a measurement or a check withdraws it.
- A sail is cut only on the numbers that its owner signed off, and that the sailmaker was looking at.
- Once a sail is cut, its record never changes and is never deleted.

## Other rules that a user would notice
