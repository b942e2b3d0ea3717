# Repair Desk

Repair Desk is for a caretaker who looks after several buildings, and who can only fix things when someone lets them in. Tenants report repairs, and either tick the mornings and afternoons when they'll be home or allow the key. For every building and coming half day, the desk fills the caretaker's hours with the jobs that can be reached, taking urgent ones first and otherwise the oldest. The caretaker compares those lists, confirms one, and later marks what got done.

SPEC.md is the owner's brief, and NOTES.md has the rules in full.

## Trying it
Start the desk from this folder. It needs Node 22.15 or later, and saves its data in data/.

    ADMIN_EMAIL=you@example.com ADMIN_PASSWORD=a-long-password stet run --watch

This example goes from an empty desk to a marked visit. A visit can only be confirmed before it begins, and only marked afterward, so the example changes the time zone to save you the wait.

1. Open http://127.0.0.1:8081, and sign in with that address and password. You're the manager, who can do all that a caretaker can.
2. Under **Buildings**, add "Alder House".
3. Under **Hours**, give Saturday and Sunday mornings 4 h in your usual week, so that this works on any day. Search for the time zone "Pago", and choose Pacific/Pago_Pago.
4. Open the same address in a private window, and choose **Create an account**. Join as Ann, with ann@example.com and the password anns-long-password.
5. Find Ann's code in the terminal where you started the desk, which prints each mail in place of sending it. It's on the line after `"Your code to join"`, and looks like `pfbf-q58p-qyyb`. Enter it, and then say that she lives in Alder House, 1A.
6. As the manager, confirm Ann under **People**.
7. As Ann, report "Tap", "Window" and "Bulb", in that order. Then tick the first morning that can be ticked.
8. As the manager, go to **Jobs**, and give Tap 1 h, Window 3 h 30 min and Bulb 15 min.
9. Go to **Plan**. It has one card, for Alder House on that morning, which says "Finishes the most" and "1 h 15 min of 4 h · 2 jobs". It lists Tap and Bulb, and "1 left out" opens to "Window (1A): doesn't fit".
10. Choose **Confirm this visit**, and then **Book it**. Ann's page now says that the caretaker is coming, and the terminal has her mail.
11. Under **Hours**, change the time zone to Pacific/Kiritimati. That's 25 hours ahead, so the visit has begun.
12. Under **Visits**, mark Tap as **Done** and Bulb as **Not finished**. Ann finds Tap under "Earlier repairs", while Window and Bulb wait for another visit.

For real use, start again without data/, and set your own time zone and usual week once. You can also do these things:
- You can invite a tenant or a caretaker under **People**. Any manager can demote or disable another.
- If a tenant says that a repair can't wait, you're mailed. Choose **Urgent** or **Ordinary** on that job's page, as you can for any open job.
- If a tenant tells you about a repair, choose **Report a repair…** in their menu under **People**. They still tick their own times, or allow the key.

## Known limits
- Withdrawing the key during a visit shows under Visits, but sends no mail or reminder.
- "Disable" and "Make manager" don't ask first, and "Enable" brings back no booking, tick or key.
- If a colleague moves someone out while your "Move out…" question is open, it can reopen for their next home.
- Plan's grid cuts long building names.
- With the filter "Needs a length" on, an arrow key saves 10 minutes, and the row leaves the list.
- Closed repairs are kept for good, and the Closed list is sent whole. It opened with 10,040 of the longest repairs, and failed with 15,080.

The desk has been run with 125 tenants, 2,500 open jobs and 5,000 closed ones, in about 240 MB of memory. With that many open jobs, the server works out the plan in 40 to 60 ms.

## What's proved, and what's only tested
These two commands run the proofs and the tests.

    stet prove --thorough
    stet test --thorough --scripts

The proofs are about the server's calls that don't panic. They take the word of Stet's libraries for how rows are stored and who is signed in. The main things that they prove are these:
- **Proposals.** A proposal has only its own building's waiting jobs that can be reached then, and they fit the caretaker's hours. A visit's marked and urgent jobs always stay. The hours then go to waiting urgent jobs, to its other jobs and to the rest, each oldest first. A job that has a length and a way in is only left out if it doesn't fit in its turn, or is already marked in that visit. Every building has a proposal for each coming half day in which one of its jobs could be done, and they're ranked as NOTES.md says.
- **Confirming.** A list is accepted exactly when it has a job, is the one that would be proposed now, and is for a coming half day. Confirming books just its jobs, and only takes off ordinary ones that no longer fit once it has added an urgent one.
- **Marking.** A job can be marked exactly when it's booked for that visit and the visit has begun. Only "Done" closes it.
- **Access.** Nobody but the tenant can tick their times or allow their key. No job is booked without a way in, or stays booked without one before its visit is over. Taking back a tick or the key only ends a booking in the half day that the call says has been given up.
- **Roles.** Only a caretaker or manager books a job, decides what's urgent, confirms a home, reports for someone else, or changes the buildings, hours, lengths or notes. A tenant can't change a neighbor's repair, and nobody can change a report's title or details.
- **Secrets.** Beyond their own bookings, the replies to a tenant's calls and the words of their mail about visits don't depend on the notes, the visits or anything about a neighbor. Until their home is confirmed, those replies don't depend on the hours either. This covers the calls that src/secrecy.stet lists by hand. It says nothing of how long a reply takes, or of what a tenant can guess from their own booking.
- **Mail.** No mail says "Called off" if its tenant has a job booked in that half day when it's written.

The server checks on every save, with no proof, that a job is planned in just one visit, and that no call adds more than one repair.

`stet prove --list-claims` lists the smaller things that are proved. These are only tested, though the proofs rest on some of them:
- The page draws the right things, sends what was shown or chosen, and only gives up a booking once the tenant has agreed.
- The local date and hour are right, and lengths, hours, the time zone and marks are saved as they were chosen.
- Signing in works, and only a manager gives out roles.
- No other route gives a secret away, and a tenant can use no call that src/access.tests doesn't list.
- A tenant's repairs in the last 30 days are counted correctly, and their own reports keep to the limit of 20 open ones.
- Mail is sent to the right address, is true in every other way, and is replaced by a later one if it's held up.
- Races, crashes and lost replies do no harm, and no screen from 390 to 1,280 pixels wide cuts off a badge or scrolls sideways.

## Reading the code
The server is in src/, and the page starts in site/src/app.stet. AGENTS.md says how to change them.
- rows.stet and state.stet have the data and the rules that every change has to pass, and rules.stet has those rules' conditions.
- planner.stet fills a half day, proposals.stet does that for every building, and visits.stet confirms the result. urgent_prospects.stet says how soon each urgent job could be done.
- fairness.stet says what a proposal has to be. proposals_proofs.stet and visits_proofs.stet tie the code to that.
- access.stet says who may see what, and secrecy.stet proves it for tenants.

The page uses Stet's look, data tables, dialogs, toasts, tabs, menus, tooltips, combobox and icons. The plan's heat map and the calendars don't use extra/data_table, since they're grids of half days, with no records to sort or filter. Nor does Plan's list of urgent jobs, which has to show all of them, oldest first. Nothing uses extra/sortable, since jobs are only ordered by their urgency and age.

## Putting it online
Stet's pages are experimental.

For a hosting service, run `stet release --verify --target x86_64-linux-gnu` and then `stet deploy docker`, which adds a Dockerfile and out/backup. Ship everything in out/, and give it these settings. `stet doc DEPLOY BACKUPS` has the rest.
- HOST=0.0.0.0 serves other machines, and PORT is 8080 by default. HOSTS lists the names that people call it by, separated by commas, such as repairs.example.com. The server refuses any other, apart from an address or a local name such as localhost.
- STET_BEHIND_PROXY=https says that a proxy in front of it handles TLS. With no proxy, as on a local network, set it to `none`. Passwords and cookies then travel unencrypted.
- DATA is the folder that it saves in, which has to be on a disk that lasts. After the first start, set DATA_THERE=1, so that it won't start empty if that disk is missing. Back it up with `out/backup --from FOLDER --to NEW_FOLDER`, and never with cp.
- ADMIN_EMAIL and ADMIN_PASSWORD add a manager. Use an address that's yours, since its mail can reset the password. If no manager can sign in, a new address adds another.
- SMTP is the mail relay's HOST:PORT, and SMTP_LOGIN is user:password@HOST if it needs a login. MAIL_FROM is the sender's address, and SITE_URL is where a mail's links lead.
