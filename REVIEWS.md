# Reviews

## 2027-01-08, at 74078ae
Four small bugs. None breaks SPEC.md or a numbered rule in NOTES.md.

I read all the code, and tried the built server over HTTP and in Chromium, with scenes for time and a bad network. These held up: withdrawing access while "Book it" is being asked, double clicks, a reload or two minutes of lost replies during a report, a late request for the key, a caretaker acting above their rank, being demoted or disabled with a page open, odd text, dates and time zones, a month's end, and a restart after a kill. With 2,500 open jobs of the longest kind, Plan opens in 1 second, or 2.3 if all are urgent.

### Bugs, worst first
1. **A tenant whose page is behind loses a booking without being asked.** (In a scene.)
   - Input: Ann reports Tap (1 hour, no key), ticks Tuesday morning, and leaves her page open. Her connection drops, and the caretaker confirms that visit. Ten seconds later she unticks Tuesday morning, and the connection comes back.
   - Right: she's asked "Give up your booking…?" first. NOTES.md says "A tenant is asked before they give up a booking's last way in", and ticking again doesn't bring it back.
   - Seen: there was no question, only the notice that the page couldn't be brought up to date. Tap came off the visit, as "access was withdrawn".
2. **Anyone who creates an account can read when the caretaker is off.**
   - Input: set Tuesday morning to Off under Hours. Join with any address, name no home, and POST `{}` to `/_calls/home_times/mine`.
   - Right: a refusal, or no hours. In NOTES.md it's tenants who see which half days are worked. A newcomer sees the buildings, and "can do nothing else" until they're confirmed.
   - Seen: the two weeks' half days, with `"is_worked": false` for that morning. It has nothing about any tenant, and the page doesn't draw it.
3. **"Move out…" opens again by itself, for the tenant's next home.** (In Chromium.)
   - Input: under People, choose "Move out…" for Bo (Alder House, 2B), and don't answer. Another caretaker moves him out, and within a few seconds the dialog closes. Bo then asks for Mill Yard, 7, is confirmed there, and reports a repair.
   - Right: the dialog stays closed, since nobody asked to move him out of Mill Yard.
   - Seen: "Has bo left Mill Yard, 7?" appeared with no click. One press of "Move out" ended the new tenancy and canceled the new repair.
4. **Choosing hours or a length by keyboard saves the first step, and drops the rest.** (In Chromium, with 300 ms of latency.)
   - Input: under Hours, focus "Every Monday morning" (4 h), and press Up four times, 150 ms apart. Or, on the page of a 1-hour job, press Down three times in its length.
   - Right: 2 h in both cases, which is where those keys lead.
   - Seen: 3 h 30 min and 1 h 15 min were saved and shown, with no message. While a choice is being saved, the list also jumps back to the old value.

### For the owner to decide
I saw each of these. They may be as you want them.
- **With urgent work waiting, Plan may not show the visit that finishes the most.** Ann has an urgent 30-minute job, and is home on Tuesday, Wednesday and Thursday morning. Bo, in the same building, has 4 hours of work on Friday morning. "The best visits" are her one job three times over, and no card says "Finishes the most". Friday has to be picked from the grid.
- **Should you be told if the key is withdrawn during a visit?** Bo did so at 10 am. Visits said "Access withdrawn", but there was no mail, and Plan didn't have the reminder that it has before a visit begins. A caretaker who read the list at 8 would still let themselves in.
- **The Closed list fails sooner than README.md's 20,000.** With repairs of the longest kind, 10,040 opened in 2.4 seconds, and 15,080 gave only "Something went wrong". Plan still worked. Closed repairs are kept for good, so it wouldn't recover.
- **A job can say "Ready to plan" when it can't be proposed,** as NOTES.md says. In the ticket's case 7, without Wednesday, Plan has no visit and no reminder about Tap. Ann reads "Waiting for a visit at the time you ticked", so neither of you learns that she has to tick another. It takes a change of time zone, and lasts until that half day begins again.

## 2027-01-08, again, at 3bad33e
Three more small bugs. None breaks SPEC.md or a numbered rule in NOTES.md. The code hasn't changed since the review above, so its four still stand.

I read the server's and the page's code, and looked where that review hadn't: a phone's screen, mail over SMTP to a stand-in relay, an upgrade, and a damaged data folder. These held up:
- A relay that refuses or defers one tenant, while the others are mailed. A deferred mail went after 5 minutes, also across a kill.
- An upgrade from 439e907, with bookings and a mail waiting, and a second server on the same folder, which is refused.
- The journal cut in half, corrupted or removed, which stops the server from starting. With only its end cut off, the server starts without the last change, and logs that.
- 90 seconds of random calls by five tenants and three of the caretaker's sessions at once, with changes of time zone. There was no server error, overfull visit or coming booking without access.
- Two people editing one note, 17 quick ticks on a slow connection, inviting someone again, joining with an invited address, and what a tenant's open page is sent when a neighbor ticks a time, which is nothing.

Not tried: a relay with TLS or a login, the release and its backup, or any browser but Chromium.

### Bugs, worst first
1. **"Use the key" is hidden for a tenant with a name of ordinary length.** (In Chromium.)
   - Input: Margaret Thompson, of "Flat 2B", reports a repair, allows the key and ticks no time. Give it 45 minutes, confirm it, and open Visits on a phone that's 390 pixels wide.
   - Right: the row says "Use the key", as it does for "1A · Ann Lee". It's how the caretaker knows to bring the key, and to go in when nobody answers.
   - Seen: "Flat 2B · Margaret Thompson …", with no badge, so she looks like a tenant who'll be home. Plan's cards cut it off too, even at 1,280 pixels. The job's own page says nothing of the key once it's booked.
2. **A tenant who swaps a tick for the key can lose the booking without being asked.** (In Chromium. Unlike bug 1 of the review above, her page knows of the booking.)
   - Input: Ann's Tap is booked for Tuesday morning, which she has ticked. Her connection drops. She turns on "Allow the key", and 10 seconds later unticks Tuesday morning. The connection comes back 35 seconds after it dropped.
   - Right: Tap stays booked, or she's asked first. NOTES.md says "A tenant is asked before they give up a booking's last way in", and she never meant to give it up.
   - Seen: the key wasn't saved, but the untick was, with no question. Tap came off the visit, as "access was withdrawn". The notice said only "The server can't be reached. Please try again." It was the same with 20 seconds between the two. With 3, both failed, and the booking stayed.
3. **A booking's mail that's held up can arrive as "Called off", even after the repair was done.** (In scenes.)
   - Input: Ann has Tap, and Bulb with the key. Confirm both for Wednesday afternoon, call that off, and let the mails go. She unticks it. At 12:30 on Wednesday the relay goes down, and you confirm Bulb for that afternoon. Mark it done at 1:30, and bring the relay back.
   - Right: no mail. NOTES.md says "Mail about a booking is dropped if that ends before it can be sent", and this visit was made.
   - Seen: "What was still planned for you on Wednesday afternoon, Mar 3 is off." More simply, confirming a visit and calling it off while the relay is down sends her that mail twice.

### For the owner to decide
I saw each of these. They may be as you want them.
- **Should "Disable" and "Make manager" ask first?** Under People each takes one click, in the same menu as "Report a repair…". Disabling Ann at once ended her booking, mailed her "Called off", and erased her ticks and her key. "Enable" brought none of them back. A slip onto "Make manager" lets a tenant see when all their neighbors are away.
- **May a caretaker move a manager out?** People doesn't offer that, but the server accepted it from a caretaker who called `tenancies/end`, and canceled the manager's open repair. NOTES.md doesn't say.
- **Plan's grid can show two buildings under one name.** On a phone, "Wellington Court North" and "Wellington Court South" are both "Wellington Court…". Longer names are cut on a wide screen too. The cards and "Book it" have the whole name.
