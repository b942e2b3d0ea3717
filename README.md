# Repair Desk

Tenants report repairs, and tick the mornings and afternoons when they'll be home, or allow the key. For every building and coming half day, the desk fills the caretaker's hours with the jobs that can be reached: urgent ones first, and otherwise the oldest. The caretaker compares those lists, confirms one, and later marks what got done. NOTES.md has the rules, including the owner's answers to what SPEC.md leaves open.

## Starting it

    ADMIN_EMAIL=you@example.com ADMIN_PASSWORD=a-long-password stet run --watch

That needs Node 22.15 or later, and prints each mail in place of sending it. Open http://127.0.0.1:8081 and sign in as the manager.

1. Add your buildings, and set the time zone and your usual week under **Hours**.
2. Tenants create an account and say where they live. Confirm them under **People**, where you can also invite a caretaker. Any manager can demote or disable another.
3. Give each report a length under **Jobs**, confirm a list under **Plan**, and mark it under **Visits**.
4. If a tenant says that a repair can't wait, you're mailed. Choose **Urgent** or **Ordinary** on that job's page, as you can for any open job.
5. If a tenant tells you about a repair, choose **Report a repair…** in their menu under **People**. They still tick their own times, or allow the key.

## What's proved, and what's tested

    stet prove --thorough
    stet test --thorough --scripts

Here, "the caretaker" includes managers. A job in a visit is *planned* until it comes off, or is *marked* as done, not finished or unanswered.

The proofs are about calls that don't panic, and take the word of Stet's libraries for how rows are stored and who is signed in. They all rest on these, which are only tested:
- What the page draws, and that it sends what was shown or chosen.
- Who can give someone a role.
- Working out the local date and hour, and counting a tenant's repairs in the last 30 days.
- That the lengths, hours, time zone and marks are saved as the caretaker chose them, and that calling off a visit keeps its marks.

**Proved of planning**
- A proposal has only its own building's waiting jobs, whose own tenant is home then or has allowed the key for that job. It never has a job that's already marked in that visit.
- Its jobs fit in the caretaker's hours, beside those that stay in the visit, and never come to more than four hours.
- The hours go first to the visit's marked and urgent jobs, which always stay. They then go to waiting urgent jobs, to the visit's other jobs, and to waiting ordinary jobs, each oldest first. A waiting job that has a length and a way in, and isn't marked there, is only left out if it doesn't fit when its turn comes, whoever reported it.
- Nothing comes off a visit unless the proposal adds an urgent job. A planned ordinary job then comes off exactly when it doesn't fit in its turn.
- The plan has a proposal for every building, in each coming half day of the two weeks in which one of its jobs could be done.
- Proposals that add urgent work come first, by the earliest half day and then the most urgent jobs. Otherwise the order is by the most minutes, then the most jobs, and then the earliest. Those three also choose the one that finishes the most.
- The plan lists every waiting urgent job, oldest first, with the first half day in which it's proposed. It also names the first sooner one in which the job could be reached and would fit, if another building didn't have it.
- A visit keeps other buildings out of its half day exactly when a job in it is planned or marked.
- A visit's minutes count each job in full, unless it was taken off, withdrawn or canceled. The hours are those set for that half day, or else the usual week's.
- A job only says "Ready to plan" if it fits the hours of some coming half day in which it can be reached, and only says "Doesn't fit" if it fits none. Neither looks at what's booked or marked then, so a job that's ready may be in no proposal. Which jobs a screen lists or counts, and which stage wins if several apply, are only tested.

**Proved of confirming and marking**
- Confirming is accepted exactly when the list has a job, is the one that would be proposed now, and is for a half day in the two weeks that hasn't begun. Otherwise it changes nothing.
- It books just the list's jobs, in place of any emptied visit to another building. It takes off just those under "Comes off", which keep their place in the line.
- It only takes a job off to make room for an urgent one, and never one that's urgent, is marked or would still fit. It never writes over a mark.
- A job can be marked exactly when it's booked for that visit and the visit has begun, though it can be taken off sooner. Only "Done" closes it. Otherwise it waits again, and keeps its place in the line.

**Proved of giving access**
- Reporting a repair or setting its key allows the key only if the tenant chose that, and only for that repair. Ticking a time ticks no other. It isn't proved that a tenant's other actions give no access, as if ticking a time also allowed their key.
- Setting a key or a time never ends a booking, except in the one half day that the call says its tenant has given up. That the page only says so once they've agreed is only tested.
- Taking back the key or a time is never refused. It's saved, unless it would leave a booking with no way in that they haven't given up. Nothing changes then, and the reply names that half day.
- The list for a confirmed visit never says to use a key that isn't allowed. A job's own page says to use it exactly when the job is booked, the key is allowed and that half day isn't ticked. That Visits says the same is only tested.

**Proved of urgency**
- Saying "This can't wait" after reporting is accepted exactly when the repair is the tenant's own, is open, isn't urgent and hasn't been asked about. It changes nothing else about any job or visit.
- A new repair is never urgent, and only has a request to hurry if its tenant asked.
- The caretaker's choice of urgent or ordinary is accepted exactly when the job is open and its urgency is as they saw it. It answers any request, and changes no booking.

**Proved of reporting for a tenant**
- The caretaker's report is accepted exactly when it's for someone else who isn't disabled, whose confirmed home is the one that was sent, and who is under both limits: 20 open, and 60 in 30 days.
- It adds one repair of that tenant's, dated then, with just the title and details that were sent. That's ordinary and has no permission to use the key. No other repair, time, note or visit changes, and nor does anything that a neighbor sees. That nobody is mailed is only tested.

**Proved of every call, and also checked on every save**
- No call fills a visit beyond the caretaker's hours, or cuts the hours below a visit that hasn't begun.
- No call gives another building a half day whose visit has a job planned or marked.
- No call books a job without access, or leaves it booked without access once the key is withdrawn, its time is unticked or the time zone changes. A visit that's over needs none.
- A job whose visit is over stays booked until the caretaker marks it or takes it off.
- Only the caretaker books a job, and only for a half day that hasn't begun. A morning begins at 8 am, and an afternoon at 1 pm.
- Nobody but the tenant can say that they're home, or allow their key. A tenant can't change a neighbor's repair.
- Times are only ticked, and repairs only reported or reopened, for a confirmed home.
- Only the caretaker reports a repair for someone else. It's saved as the caretaker's report exactly when they do, and that never changes.
- Nobody changes a repair's title, details, tenant or home once it's reported.
- Permission to use the key, urgency and any request to hurry all end when their repair is closed.
- Only the caretaker makes an open job urgent or ordinary, or answers a request. Only its tenant asks, and only once while it's open.
- Only the caretaker confirms a home, marks a job done, or changes buildings, hours, lengths, notes or someone else's name.
- All that a tenant can do to a visit is to withdraw or cancel their own job, while it's still planned.
- Nobody adds a repair for a tenant who has had 60 reported in the last 30 days.
- Someone who moves out leaves no open repairs or times.

**Proved of what a tenant can learn**
- A tenant can read their account, the buildings, their repairs and their times. Beyond their own bookings, none of those depends on a secret: the notes, the visits, or their neighbors' repairs, requests, urgent jobs, keys, times and homes.
- Nor does any answer or refusal when they ask for a home, report, ask to hurry, set the key, cancel or tick. None of those copies a secret to where they'd see it later.
- For someone with no confirmed home, none of those replies depends on the caretaker's hours either. One who has moved out still sees their own past bookings.
- Confirming, marking or calling off a visit only shows to the tenants whose jobs it names. A repair that's pushed out only goes back to waiting, as taken off. Making a job urgent or ordinary only shows to its own tenant, and writing a note shows to none.
- The subject and text of a visit's mail don't depend on those secrets either. One is only queued for a tenant who has or had a job in that visit. Finding their address is only tested, and so is leaving out a tenant who has withdrawn or is disabled.
- A mail never says "Called off" if its tenant has a job booked in that half day when it's written, just before it's sent. Nor does one about confirming, taking off or calling off, if they still had a job there when it was queued. That it's queued once the change is complete, and is true in every other way, is only tested.
- The mail for a tenant who is moved out or disabled is queued for just those of their own visits that aren't over. That moving out and disabling both send it, and just once, is only tested.

src/secrecy.stet lists a tenant's calls by hand, so a new one isn't covered until it's added. src/access.tests fails if tenants get a call that isn't on its own copy of the list. The proofs say nothing of how long a reply takes, or of what a tenant can guess from their own booking or, once they're confirmed, the caretaker's hours (see NOTES.md).

**Checked by the server on every save, and tested**
- A job is planned in just one visit, which is in its own building.
- No call adds more than one repair.

**Only tested**
- No other route tells a tenant about a neighbor's times, key or visits, or about the notes, or tells the hours to someone with no confirmed home who isn't staff. That includes the password reset and the caretaker's routes. Times and notes are also private rows, which the compiler lets only three functions and the save's own checks read.
- The mail about a request goes once to each caretaker and manager who isn't disabled, and to nobody else. A tenant whose job is pushed out is mailed. Of the mails held up for one tenant and half day, only the last is sent.
- No badge is cut off, and no screen scrolls sideways, with the longest name, apartment, title and notes. That's tried at six widths from 390 to 1,280 pixels. A data table can scroll within its own box.
- The other rules in NOTES.md, such as the limit on open repairs when a tenant reports one or it's reopened.
- The wording of refusals and mail, that mail is sent, signing in, and what happens in a race, a crash or when a reply is lost.

## How large it's known to work
The Closed list has no pages, so it's sent whole. It's known to work with 5,000 closed repairs of the longest kind, which the server sends in under a second. That was with 125 tenants and 2,500 open jobs, in about 240 MB of memory. With 20,000 closed repairs, the list has failed.

With 2,500 open jobs, the server works out the plan in 40 to 60 ms, even if all that are waiting are urgent.

## Reading the code
Start with src/rows.stet and src/state.stet, which have the data and its rules. src/planner.stet fills a half day, src/proposals.stet does that for every building, and src/visits.stet confirms the result. src/urgent_prospects.stet says where each urgent job stands, and src/on_behalf.stet reports a repair for a tenant. src/fairness.stet says what a proposal has to be. src/access.stet says who may see what, and src/secrecy.stet proves it for tenants. The page starts in site/src/app.stet.

The page uses Stet's look, data tables, dialogs, toasts, tabs, menus, tooltips, combobox and icons. The plan's heat map and the calendars don't use extra/data_table, since they're grids of half days, with no records to sort or filter. Nor does Plan's list of urgent jobs, which has to show all of them, oldest first. Nothing uses extra/sortable, since jobs are only ordered by their urgency and age.

## Putting it online
Stet's pages are experimental.

For a hosting service, run `stet release --verify --target x86_64-linux-gnu` and then `stet deploy docker`, which adds a Dockerfile and out/backup. Ship everything in out/, and give it these settings. `stet doc DEPLOY BACKUPS` has the rest.
- HOST=0.0.0.0 serves other machines, and PORT is 8080 by default. HOSTS lists the names that people call it by, separated by commas, such as repairs.example.com. The server refuses any other, apart from an address or a local name such as localhost.
- STET_BEHIND_PROXY=https says that a proxy in front of it handles TLS. With no proxy, as on a local network, set it to `none`. Passwords and cookies then travel unencrypted.
- DATA is the folder that it saves in, which has to be on a disk that lasts. After the first start, set DATA_THERE=1, so that it won't start empty if that disk is missing. Back it up with `out/backup --from FOLDER --to NEW_FOLDER`, and never with cp.
- ADMIN_EMAIL and ADMIN_PASSWORD add a manager. Use an address that's yours, since its mail can reset the password. If no manager can sign in, a new address adds another.
- SMTP is the mail relay's HOST:PORT, and SMTP_LOGIN is user:password@HOST if it needs a login. MAIL_FROM is the sender's address, and SITE_URL is where a mail's links lead.
