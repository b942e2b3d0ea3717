# Reviews

## 2027-01-08, at 74078ae
Four small bugs. None breaks SPEC.md or a numbered rule in NOTES.md.

I read all the code, and tried the built server over HTTP and in Chromium, with scenes for time and a bad network. These held up: withdrawing access while "Book it" is being asked, double clicks, a reload or two minutes of lost replies during a report, a late request for the key, a caretaker acting above their rank, being demoted or disabled with a page open, odd text, dates and time zones, a month's end, and a restart after a kill. With 2,500 open jobs of the longest kind, Plan opens in 1 second, or 2.3 if all are urgent.

### Bugs, worst first
1. **A tenant whose page is behind loses a booking without being asked.** (In a scene.)
   - Input: Ann reports Tap (1 hour, no key), ticks Tuesday morning, and leaves her page open. Her connection drops, and the caretaker confirms that visit. Ten seconds later she unticks Tuesday morning, and the connection comes back.
   - Right: she's asked "Give up your booking…?" first. NOTES.md says "A tenant is asked before they give up a booking's last way in", and ticking again doesn't bring it back.
   - Seen: there was no question, only the notice that the page couldn't be brought up to date. Tap came off the visit, as "access was withdrawn".
2. **Anyone who creates an account can read when the caretaker is off.**
   - Input: set Tuesday morning to Off under Hours. Join with any address, name no home, and POST `{}` to `/_calls/home_times/mine`.
   - Right: a refusal, or no hours. In NOTES.md it's tenants who see which half days are worked. A newcomer sees the buildings, and "can do nothing else" until they're confirmed.
   - Seen: the two weeks' half days, with `"is_worked": false` for that morning. It has nothing about any tenant, and the page doesn't draw it.
3. **"Move out…" opens again by itself, for the tenant's next home.** (In Chromium.)
   - Input: under People, choose "Move out…" for Bo (Alder House, 2B), and don't answer. Another caretaker moves him out, and within a few seconds the dialog closes. Bo then asks for Mill Yard, 7, is confirmed there, and reports a repair.
   - Right: the dialog stays closed, since nobody asked to move him out of Mill Yard.
   - Seen: "Has bo left Mill Yard, 7?" appeared with no click. One press of "Move out" ended the new tenancy and canceled the new repair.
4. **Choosing hours or a length by keyboard saves the first step, and drops the rest.** (In Chromium, with 300 ms of latency.)
   - Input: under Hours, focus "Every Monday morning" (4 h), and press Up four times, 150 ms apart. Or, on the page of a 1-hour job, press Down three times in its length.
   - Right: 2 h in both cases, which is where those keys lead.
   - Seen: 3 h 30 min and 1 h 15 min were saved and shown, with no message. While a choice is being saved, the list also jumps back to the old value.

### For the owner to decide
I saw each of these. They may be as you want them.
- **With urgent work waiting, Plan may not show the visit that finishes the most.** Ann has an urgent 30-minute job, and is home on Tuesday, Wednesday and Thursday morning. Bo, in the same building, has 4 hours of work on Friday morning. "The best visits" are her one job three times over, and no card says "Finishes the most". Friday has to be picked from the grid.
- **Should you be told if the key is withdrawn during a visit?** Bo did so at 10 am. Visits said "Access withdrawn", but there was no mail, and Plan didn't have the reminder that it has before a visit begins. A caretaker who read the list at 8 would still let themselves in.
- **The Closed list fails sooner than README.md's 20,000.** With repairs of the longest kind, 10,040 opened in 2.4 seconds, and 15,080 gave only "Something went wrong". Plan still worked. Closed repairs are kept for good, so it wouldn't recover.
- **A job can say "Ready to plan" when it can't be proposed,** as NOTES.md says. In the ticket's case 7, without Wednesday, Plan has no visit and no reminder about Tap. Ann reads "Waiting for a visit at the time you ticked", so neither of you learns that she has to tick another. It takes a change of time zone, and lasts until that half day begins again.
