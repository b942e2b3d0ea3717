# Notes

## Open questions about the spec
There are none. The owner has settled those that were asked, and the answers are under "Other rules".

## Rules that must always hold
Who may see and do what:
- A **visitor** can only join or sign in.
- A **newcomer** sees the buildings' names and addresses, and says where they live. They can do nothing else until the caretaker has confirmed that.
- A **tenant** reports and cancels their own repairs, ticks when they're home, and gives or withdraws permission to use the key. They see only their own repairs and times.
- The **caretaker** sees every repair and when it can be reached. They keep the buildings, confirm where tenants live, set their own hours, add lengths and notes, confirm visits and mark what got done.
- A **manager** can do all that a caretaker can, and gives out roles.

What never happens:
1. A visit is never proposed with a job that can't be reached then, or that's in another building.
2. A proposed or coming visit's jobs never add up to more than the hours that the caretaker has in that half day.
3. No job is left out of a proposal to make room for a younger one.
4. A proposal that has gone out of date is never confirmed, as when a tenant has withdrawn access.
5. No job stays booked for a half day in which its tenant gives no access, unless that's over.
6. No job is booked twice, and the caretaker is never in two buildings in one half day.
7. No visit is confirmed for a half day that has begun.
8. Nobody but the tenant can say that they're home, or give permission to use their key.
9. A tenant never gives access to an apartment that isn't confirmed as theirs.
10. Tenants never see when their neighbors are away, or when they're visited.
11. Tenants never see the caretaker's notes.
12. A tenant never changes a visit, except to take their own planned job off it.
13. No job leaves a visit that's over, except when the caretaker marks it or calls the visit off.
14. Confirming one visit never takes a planned or marked job out of another.
15. A visit in which no job is planned or marked never holds its half day, or shows as booked under Plan.
16. No job says "Ready to plan" unless it fits the caretaker's hours in some coming half day in which it can be reached.
17. No mail tells a tenant anything about a neighbor, or calls off a visit that's still on for them.

## Other rules
Settled by the owner:
- "The most work" is the most estimated minutes. A tie goes to the visit with more jobs, and then to the earlier one.
- If the oldest job left doesn't fit, it's passed over, and younger jobs that fit take the time that remains.
- A tenant may always withdraw access after the caretaker has confirmed. Their job comes off the visit and keeps its place in the line, and the caretaker sees why.
- A booking needs access only until its half day ends. After that, the job stays on the visit to be marked.
- If a visit is over but hasn't been marked, its jobs can't be canceled, or their tenants moved out, until it is.
- A job that comes off while its visit is going on counts as not done. The caretaker can close it under Jobs, as long as its tenant hasn't been moved out.
- Permission to use the key is given for each repair, and ends with that repair.
- Several people can be caretakers, but they share one diary.
- Two tenants in one apartment each have their own repairs and times, and are neighbors to each other.
- Tenants see which half days are worked, special ones included. That names no person or building.
- A tenant can guess a little from their own booking, but is never told who else is in the visit, or how many.
- A tenant may report up to 60 repairs in any 30 days, and have up to 20 open. The limit of 20 holds for reopening too.
- Closed repairs are kept for good, and the Closed list is sent whole, with no pages.

The rest:
- A morning is 8 am to noon, and an afternoon is 1 to 5 pm, in the time zone that's set under Hours. That's UTC at first.
- The calendar covers today and the next 13 days.
- The caretaker has 4 hours in each half day from Monday to Friday, until they change their usual week or a single half day.
- No two buildings have the same name, whatever its capitals or extra spaces. A building can be renamed, but not removed.
- Disabling an account withdraws all the access that it gave. Moving someone out also cancels their open repairs.
- A job is only planned once it has a length, of up to 4 hours. That can't change while it's booked.
- A waiting job says "Doesn't fit" if it's longer than the caretaker's hours in every coming half day in which it can be reached, whatever is booked in them. "Needs a length" and "No way in" come first. Plan counts such jobs, and each one's page says what would help. Tenants see none of this.
- Time to spare in a confirmed visit is offered for more jobs in that building. Other buildings can't have the half day while any job in it is planned or marked.
- An emptied visit stays under Visits, with its reasons and any reminder, until it's called off or another building's visit is confirmed in its place. Each job's own page still says why it came off.
- Hours can't be cut below what's booked in a coming visit, even one that a change of time zone has put past the calendar's end.
- The time zone can't be put back into an unmarked visit whose access has since been withdrawn.
- A job can be marked done, not finished or unanswered once its visit has begun. Any that isn't done keeps its place in the line.
- The caretaker can close a waiting job without a visit, and reopen one while its tenant still lives there. That doesn't bring back permission to use the key.
- The diary shows a past visit for 30 days, or until all its jobs are marked.
- A tenant is asked before they give up a booking's last way in. A dialog asks before Escape, or a click outside it, discards what was typed.
- A tenant is mailed when the caretaker books, shortens or calls off a visit to them, if mail is set up. Mail about a booking is dropped if that ends before it can be sent. There's none about an earlier day, or for a tenant who takes their own job off.
- Moving a tenant out or disabling them mails them "Called off", once for each visit that isn't over and from which that took a job of theirs. It gives no reason, and doesn't invite them to change their times. It replaces any mail about that visit that's held up, and is dropped if they're booked into the same half day again before it's sent.
- A disabled tenant gets no other mail about visits, even one that was held up from before.
