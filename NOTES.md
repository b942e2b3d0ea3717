# Notes

## Open questions about the spec
None. The owner has settled those that were asked, and the answers are under "Other rules".

## Rules that must always hold
Who may see and do what:
- A **visitor** can only join or sign in.
- A **newcomer** sees the buildings' names and addresses, and says where they live. They can do nothing else until the caretaker has confirmed that.
- A **tenant** reports and cancels their own repairs, says that one can't wait, ticks when they're home, and gives or withdraws permission to use the key. They see only their own repairs and times.
- The **caretaker** sees every repair and when it can be reached. They keep the buildings, confirm where tenants live, report repairs for them, set their own hours, add lengths and notes, decide what's urgent, confirm visits and mark what got done.
- A **manager** can do all that a caretaker can, and gives out roles.

What never happens:
1. A visit is never proposed with a job that can't be reached then, or that's in another building.
2. A proposed or coming visit's jobs never add up to more than the hours that the caretaker has in that half day.
3. No job is left out of a proposal to make room for one that comes after it. Urgent jobs come before ordinary ones, planned before waiting, and then older before younger.
4. A proposal that has gone out of date is never confirmed, as when a tenant has withdrawn access, or its jobs, their order or what comes off has changed.
5. No job stays booked for a half day in which its tenant gives no access, unless that's over.
6. No job is booked twice, and the caretaker is never in two buildings in one half day.
7. No visit is confirmed for a half day that has begun.
8. Nobody but the tenant can say that they're home, or give permission to use their key.
9. A tenant never gives access to an apartment that isn't confirmed as theirs.
10. Tenants never see when their neighbors are away, or when they're visited.
11. Tenants never see the caretaker's notes.
12. A tenant never changes a visit, except to take their own planned job off it.
13. No job leaves a visit that's over, except when the caretaker marks it or calls the visit off.
14. Confirming one visit never takes a planned or marked job out of another.
15. A visit in which no job is planned or marked never holds its half day, or shows as booked under Plan.
16. No job says "Ready to plan" unless it fits the caretaker's hours in some coming half day in which it can be reached.
17. No mail tells a tenant anything about a neighbor, or calls off a visit that's still on for them.
18. Nobody but the caretaker makes a job urgent. Rules 1 and 2 hold for urgent jobs too.
19. Confirming never takes a job off, except to make room for an urgent one, and as the list that the caretaker saw said. It never takes off one that's urgent, is marked or would still fit.
20. A tenant never learns of a neighbor's request or urgent job, on a screen or by mail, even when it pushed theirs out.
21. Nobody but a caretaker or manager reports a repair for someone else, and such a repair always says so.
22. A repair that the caretaker reports is never planned differently from the tenant's own, or shown to a neighbor.
23. Nobody changes a repair's title or details once it's reported.
24. A job that's marked in a visit is never proposed for that same visit again.
25. Unticking a time or taking back the key never ends a booking that the tenant hasn't agreed to give up, and they can always give one up.
26. Only staff and tenants whose home is confirmed can learn the caretaker's hours.
27. A mail about a booking never turns into "Called off" because of an earlier one.

## Other rules
Settled by the owner:
- "The most work" is the most estimated minutes that a proposal adds. A tie goes to the visit with more jobs, and then to the earlier one.
- If the oldest job left doesn't fit, it's passed over, and younger jobs that fit take the time that remains.
- A tenant may always withdraw access after the caretaker has confirmed. Their job comes off the visit and keeps its place in the line, and the caretaker sees why.
- A booking needs access only until its half day ends. After that, the job stays on the visit to be marked.
- If a visit is over but hasn't been marked, its jobs can't be canceled, or their tenants moved out, until it is.
- A job that comes off while its visit is going on counts as not done. The caretaker can close it under Jobs, as long as its tenant hasn't been moved out.
- Permission to use the key is given for each repair, and ends with that repair.
- Several people can be caretakers, but they share one diary.
- Two tenants in one apartment each have their own repairs and times, and are neighbors to each other.
- Tenants whose home is confirmed see which half days are worked, special ones included. That names no person or building.
- A tenant can guess a little from their own booking, but is never told who else is in the visit, or how many.
- A tenant may report up to 60 repairs in any 30 days, and have up to 20 open. The limit of 20 holds for reopening too.
- A caretaker may move anyone out, even a manager, though People only offers that for someone whose account they can change.
- Closed repairs are kept for good, and the Closed list is sent whole, with no pages.

Urgent work, also settled by the owner:
- A tenant can say "This can't wait", when reporting or later, once for each open repair of theirs that isn't urgent. That changes no proposal. Each caretaker and manager who isn't disabled gets one mail, with the title, building and apartment, and Plan counts the unanswered requests.
- The caretaker can make any open job urgent or ordinary. Either choice answers a request, and neither changes a booking. Closing a job ends its urgency and its request, so a reopened one starts afresh.
- Its tenant sees "Urgent" while it is. Otherwise, one who asked sees "You asked to hurry this" until it's answered, and then "In the usual order".
- Wherever the caretaker sees a job, they see if it's urgent. Jobs can be filtered by urgent and by asked.
- A half day's hours go to the visit's marked jobs and planned urgent jobs, which always stay, then to waiting urgent jobs, then to the visit's planned ordinary jobs, and then to waiting ordinary jobs. Within each group, the oldest report goes first.
- Planned jobs that no longer fit are listed under "Comes off". Confirming takes them off with the age that they had, and their tenants are mailed as when that's done by hand. Another building's visit is never pushed out.
- Proposals that add an urgent job come first: the earliest, then the one that adds the most urgent jobs, and then the most work. The others follow, by the most work. The first says "Soonest for urgent work" if it adds any, and only the one with the most work of all says "Finishes the most". Plan's grid marks those that add urgent work, and not by color alone. The mark keeps clear of the figures.
- Plan begins with every waiting urgent job, oldest first, each with the soonest half day in which it's proposed. With none, it shows its stage, or "No room" in place of "Ready to plan". It also names the earliest visit to another building, sooner than any such half day, in whose coming half day it could be reached and would fit the hours.

Reporting for a tenant, also settled by the owner:
- Under People, "Report a repair…" is there for each tenant whose home is confirmed and who isn't disabled. Its form is headed with their name and home, and says that they'll read the title and details.
- A caretaker or manager who lives in one of the buildings counts as a tenant, so any other can report one for them. Nobody uses it for themselves.
- The repair is theirs, as if they had reported it at that moment, and counts toward both of their limits. The caretaker's refusal names the tenant and the limit.
- It starts as ordinary, with no request to hurry, and nobody is mailed about it.
- Their card says "Reported for you by the caretaker", and the job's page says "Reported for" and their name. Other repairs say neither.
- It's refused if they no longer live where the form said. A refusal keeps what was typed.

The rest:
- A repair that the caretaker reports starts without permission to use the key, which only its tenant can give (rule 8). It still says who reported it under "Earlier repairs".
- The caretaker's form goes on showing the home that it was opened for. Renaming that building doesn't get the report refused.
- For rule 24, a job is marked if it was done, not finished or unanswered, and not if it was only taken off. Should a change of time zone put its visit back in the future, that proposal lists it as left out, "already marked in this visit". Its stage doesn't change, so it can say "Ready to plan" when that's its only half day.
- A morning is 8 am to noon, and an afternoon is 1 to 5 pm, in the time zone that's set under Hours. That's UTC at first.
- The calendar covers today and the next 13 days.
- The caretaker has 4 hours in each half day from Monday to Friday, until they change their usual week or a single half day.
- A list of hours or lengths saves each choice as it's made, and shows the last one meanwhile. A refused choice goes back to what's saved, with the reason.
- No two buildings have the same name, whatever its capitals or extra spaces. A building can be renamed, but not removed.
- Disabling an account withdraws all the access that it gave. Moving someone out also cancels their open repairs.
- A job is only planned once it has a length, of up to 4 hours. That can't change while it's booked.
- A waiting job says "Doesn't fit" if it's longer than the caretaker's hours in every coming half day in which it can be reached, whatever is booked in them. "Needs a length" and "No way in" come first. Plan counts such jobs, and each one's page says what would help. Tenants see none of this.
- The filter "Asked" has the requests that are unanswered, which are those that Plan counts. A tenant whose job was made urgent and then ordinary without their asking can still ask.
- A choice of urgent or ordinary is refused if that job's urgency or request has changed since the caretaker saw it.
- The mail about a request goes to those who were caretakers or managers when it was made, invited ones included. If it's held up, it's still sent once the request is answered, but not to someone who has since been disabled or made a tenant.
- Time to spare in a confirmed visit is offered for more jobs in that building. Other buildings can't have the half day while any job in it is planned or marked.
- An emptied visit stays under Visits, with its reasons and any reminder, until it's called off or another building's visit is confirmed in its place. Each job's own page still says why it came off.
- Hours can't be cut below what's booked in a coming visit, even one that a change of time zone has put past the calendar's end.
- The time zone can't be put back into an unmarked visit whose access has since been withdrawn.
- A job can be marked done, not finished or unanswered once its visit has begun. Any that isn't done keeps its place in the line.
- The caretaker can close a waiting job without a visit, and reopen one while its tenant still lives there. That doesn't bring back permission to use the key.
- A booked job says "Use the key", under Visits and on its own page, if its tenant allows that and hasn't ticked the half day. That lasts until it's marked or comes off. The whole badge shows there and on Plan's cards, whatever the name, on any screen from 390 pixels wide.
- The diary shows a past visit for 30 days, or until all its jobs are marked.
- A tenant is asked before they give up a booking's last way in, and not about any other change. That goes by what's booked when the change reaches the server, so the question waits for a connection. Until they agree, the tick or key stands.
- Agreeing covers only the half day that the question named. If the job has since been booked for another, they're asked about that one.
- A tick or key that's being saved shows at once, unless the page takes it for a booking's last way in. It goes back if they have to be asked, or if it can't be saved.
- A dialog asks before Escape, or a click outside it, discards what was typed.
- A tenant is mailed when the caretaker books, shortens or calls off a visit to them, if mail is set up. Mail about a booking, even a shortened one, is dropped if that ends before it can be sent. There's none about an earlier day, or for a tenant who takes their own job off.
- Of the mails that are held up for one tenant and half day, only the last can go. So a call-off is dropped if they're booked into that half day again before it's sent, whatever then becomes of the new booking.
- Moving a tenant out or disabling them mails them "Called off", once for each visit that isn't over and from which that took a job of theirs. It gives no reason, and doesn't invite them to change their times.
- A disabled tenant gets no other mail about visits, even one that was held up from before.
