# Notes

## Open questions about the spec
None.

## Rules that must always hold

### Who may see and do what
- A **visitor** can only join or sign in.
- A **newcomer** sees the buildings' names and addresses, and says where they live. They can do nothing else until the caretaker has confirmed that.
- A **tenant** reports and cancels their own repairs, says that one can't wait, ticks when they're home, and gives or withdraws permission to use the key. They see only their own repairs and times.
- The **caretaker** sees every repair and when it can be reached. They keep the buildings, confirm where tenants live, report repairs for them, set their own hours, add lengths and notes, decide what's urgent, confirm visits and mark what got done.
- A **manager** can do all that a caretaker can, and gives out roles.

### Reports
1. Nobody but the caretaker reports a repair for someone else, and such a repair always says so.
2. Nobody changes a repair's title or details once it's reported.
3. Nobody but the caretaker makes a job urgent.

### The way into a home
4. Nobody but the tenant can say that they're home or allow their key, and only for an apartment that's confirmed as theirs.
5. No job stays booked for a half day in which its tenant gives no access, unless that's over.
6. Unticking a time or taking back the key never ends a booking that the tenant hasn't agreed to give up, and they can always give one up.

### Planning
7. A visit is never proposed with a job that can't be reached then, is in another building, or is already marked in that visit as done, not finished or unanswered.
8. A proposed or coming visit's jobs never add up to more than the caretaker's hours in that half day.
9. No job is left out of a proposal to make room for one that comes after it. Urgent jobs come before ordinary ones, planned before waiting, and then older before younger, whoever reported them.
10. No job says "Ready to plan" unless it fits the caretaker's hours in some coming half day in which it can be reached.

### Visits
11. A proposal is never confirmed once its half day has begun or it has gone out of date, as when a tenant has withdrawn access, or its jobs, their order or what comes off has changed.
12. No job is booked twice, and the caretaker is never in two buildings in one half day.
13. A visit in which no job is planned or marked never holds its half day, or shows as booked under Plan.
14. Confirming never takes a job off any other visit. It only takes one off its own to make room for an urgent job, as the list that the caretaker saw said, and never one that's urgent, is marked or would still fit.
15. A tenant never changes a visit, except to take their own planned job off it.
16. No job leaves a visit that's over, except when the caretaker marks it or calls the visit off.

### Secrets and mail
17. No screen or mail tells a tenant anything about a neighbor: when they're away or visited, their repairs, whoever reported them, or their requests and urgent jobs, even one that pushed the tenant's own job out.
18. Tenants never see the caretaker's notes.
19. Only staff and tenants whose home is confirmed can learn the caretaker's hours.
20. No mail calls off a visit that's still on for its tenant, and a mail about a booking never turns into "Called off" because of an earlier one.

## Other rules

### People and buildings
- Several people can be caretakers, but they share one diary.
- Two tenants in one apartment each have their own repairs and times, and are neighbors to each other.
- Disabling an account withdraws all the access that it gave. Moving someone out also cancels their open repairs.
- A caretaker may move anyone out, even a manager, though People only offers that for someone whose account they can change.
- No two buildings have the same name, whatever its capitals or extra spaces. A building can be renamed, but not removed.

### Hours
- A morning is 8 am to noon, and an afternoon is 1 to 5 pm, in the time zone that's set under Hours, which is UTC at first. The calendar covers today and the next 13 days.
- The caretaker has 4 hours in each half day from Monday to Friday, until they change their usual week or a single half day.
- Hours can't be cut below what's booked in a coming visit, even one that a change of time zone has put past the calendar's end.
- The time zone can't be put back into an unmarked visit whose access has since been withdrawn.
- Tenants see which half days are worked, special ones included. That names no person or building.

### Repairs
- A tenant may have up to 60 repairs reported in any 30 days, and up to 20 open. The limit of 20 holds for reopening too.
- A job is only planned once it has a length, of up to 4 hours. That can't change while it's booked.
- A waiting job says "Doesn't fit" if it's longer than the caretaker's hours in every coming half day in which it can be reached, whatever is booked in them. "Needs a length" and "No way in" come first. Plan counts such jobs, and each one's page says what would help. Tenants see none of this.
- The caretaker can close a waiting job without a visit, and reopen one while its tenant still lives there.
- Closing a repair ends its permission to use the key, its urgency and its request to hurry, so a reopened one starts afresh.

### Reporting for a tenant
- "Report a repair…" is there for each tenant whose home is confirmed and who isn't disabled. That includes a caretaker or manager who lives in one of the buildings, but nobody uses it for themselves.
- Its form is headed with their name and home, and says that they'll read the title and details.
- The report is refused if they no longer live where the form said, but not if that building has been renamed. The form goes on showing the home that it was opened for, and a refusal keeps what was typed.
- The repair is theirs, as if they had reported it at that moment, and counts toward both of their limits. The caretaker's refusal names the tenant and the limit.
- It starts as ordinary, with no request to hurry and no permission to use the key, and nobody is mailed about it.
- Their card says "Reported for you by the caretaker", also under "Earlier repairs", and the job's page says "Reported for" and their name.

### Urgent work
- A tenant can say "This can't wait", when reporting or later, once for each open repair of theirs that isn't urgent. They can still ask if it was made urgent and then ordinary without their asking. Asking changes no proposal.
- Making a job urgent or ordinary answers any request, and changes no booking. It's refused if the job's urgency or request has changed since the caretaker saw it.
- Its tenant sees "Urgent" while it is. Otherwise, one who asked sees "You asked to hurry this" until it's answered, and then "In the usual order".
- Wherever the caretaker sees a job, they see if it's urgent. Jobs can be filtered by "Urgent" and by "Asked", which has the unanswered requests. Plan counts those.
- Plan begins with every waiting urgent job, oldest first, each with the soonest half day in which it's proposed. With none, it shows its stage, or "No room" in place of "Ready to plan". It also names the earliest visit to another building, sooner than any such half day, in whose coming half day it could be reached and would fit the hours.

### Proposals
- A job that doesn't fit in its turn is passed over, and younger ones that fit take the time that remains.
- Planned jobs that no longer fit are listed under "Comes off".
- Time to spare in a confirmed visit is offered for more jobs in that building.
- "The most work" is the most estimated minutes that a proposal adds. A tie goes to the visit with more jobs, and then to the earlier one.
- Proposals that add an urgent job come first: the earliest, then the one that adds the most urgent jobs, and then the most work. The others follow, by the most work.
- The first says "Soonest for urgent work" if it adds any, and only the one with the most work of all says "Finishes the most". Plan's grid marks those that add urgent work, not by color alone, and clear of the figures.
- Should a change of time zone put a visit back in the future, its proposal lists a waiting job that's marked there as left out, "already marked in this visit". That job can say "Ready to plan", even if that's its only half day.

### Ticks and the key
- Permission to use the key is given for each repair.
- A tenant is asked before they give up a booking's last way in, and not about any other change. That goes by what's booked when the change reaches the server, so the question waits for a connection. Until they agree, the tick or key stands.
- Agreeing covers only the half day that the question named. If the job has since been booked for another, they're asked about that one.
- A tick or key that's being saved shows at once, unless the page takes it for a booking's last way in. It goes back if they have to be asked, or if it can't be saved.
- A booked job says "Use the key", under Visits and on its own page, if its tenant allows that and hasn't ticked the half day. That lasts until it's marked or comes off.

### Confirmed visits
- A job that's marked but isn't done, or that comes off for any reason but being canceled, waits again and keeps its place in the line.
- A job that comes off while its visit is going on counts as not done. The caretaker can close it under Jobs, as long as its tenant hasn't been moved out.
- If a visit is over but hasn't been marked, its jobs can't be canceled, or their tenants moved out, until it is.
- The caretaker sees why a job came off, under Visits and on its own page. An emptied visit stays under Visits, with any reminder, until it's called off or another building's visit is confirmed in its place.
- The diary shows a past visit for 30 days, or until all its jobs are marked.
- A tenant can guess a little from their own booking, but is never told who else is in the visit, or how many.

### Mail
- A tenant is mailed when the caretaker books, shortens or calls off a visit to them, if mail is set up. That includes a job that an urgent one pushes out. There's none about an earlier day, or for a tenant who takes their own job off.
- Mail about a booking, even a shortened one, is dropped if that ends before it can be sent.
- Of the mails that are held up for one tenant and half day, only the last can go. So a call-off is dropped if they're booked into that half day again before it's sent, whatever then becomes of the new booking.
- Moving a tenant out or disabling them mails them "Called off", once for each visit that isn't over and from which that took a job of theirs. It gives no reason, and doesn't invite them to change their times.
- A disabled tenant gets no other mail about visits, even one that was held up from before.
- A request to hurry is mailed once, with the title, building and apartment, to each caretaker and manager who isn't disabled when it's made, invited ones included. If it's held up, it's still sent once the request is answered, but not to someone who has since been disabled or made a tenant.

### On every screen
- A list of hours or lengths saves each choice as it's made, and shows the last one meanwhile. A refused choice goes back to what's saved, with the reason.
- A dialog asks before Escape, or a click outside it, discards what was typed.
- The whole of "Use the key" shows wherever it's said, whatever the name, on any screen from 390 pixels wide.
