# Repair Desk

Tenants report repairs, and tick the mornings and afternoons when they'll be home, or allow the key. For every building and coming half day, the desk fills the caretaker's hours with the jobs that can be reached, oldest first. The caretaker compares those lists, confirms one, and later marks what got done. NOTES.md has the rules, and the questions that SPEC.md leaves open.

## Starting it

    ADMIN_EMAIL=you@example.com ADMIN_PASSWORD=a-long-password stet run --watch

That needs Node 22.15 or later, and prints each mail in place of sending it. Open http://127.0.0.1:8081 and sign in as the manager.

1. Add your buildings, and set the time zone and your usual week under **Hours**.
2. Tenants create an account and say where they live. Confirm them under **People**, where you can also invite a caretaker. Any manager can demote or disable another.
3. Give each report a length under **Jobs**, confirm a list under **Plan**, and mark it under **Visits**.

## What's proved, and what's tested

    stet prove --thorough
    stet test --thorough --scripts

**Proved**
- A proposal has only jobs whose tenant is home then or has allowed the key. They fit in the hours that are left, and never come to more than four.
- A job is in a proposal exactly when it can be reached, and fits in the time that those ahead of it leave. For this and the line above, gathering a building's jobs with their tenants' times, oldest first, is only tested. So is looking up the hours and what's booked in them.
- Ranking the proposals loses none, and puts the most minutes first. How ties are broken is only tested.
- No call books a job without access, or leaves it booked with nobody home once the key is withdrawn.
- Only the caretaker books a job, and only for a half day that hasn't begun. Telling when one begins is only tested.
- Only a tenant can say that they're home or allow their key. They report repairs only for their confirmed home, and can't change a neighbor's.
- Only the caretaker confirms a home, marks a job done, or changes buildings, hours, lengths or notes.
- The three queries behind a tenant's own screen give the same answers whatever a neighbor's times, the notes or a visit's list may be.

**Checked by the server on every save, and tested**
- A coming visit fits the caretaker's hours, even when those are cut.
- A job doesn't stay booked once its time is unticked, unless the key is allowed.
- A job is planned in just one visit, which is in its own building.
- Someone who moves out leaves no open repairs or times.

**Only tested**
- A proposal that has gone out of date in any other way is refused, and one that's current is accepted.
- No other route tells a tenant about a neighbor's times or visits, or about the notes. Times and notes are also private rows, which the compiler lets only three functions and the save's own checks read.
- The page, the mail and signing in, and what happens in a race, a crash or when a reply is lost.

## Reading the code
Start with src/rows.stet and src/state.stet, which have the data and its rules. src/planner.stet fills a half day, src/proposals.stet does that for every building, and src/visits.stet confirms the result. src/access.stet says who may see what. The page starts in site/src/app.stet.

The page uses Stet's look, data tables, dialogs, toasts, tabs, menus, tooltips, combobox and icons. The plan's heat map and the calendars don't use extra/data_table, since they're grids of half days, with no records to sort or filter. Nothing uses extra/sortable, since the order of jobs is always their age.

## Putting it online
Stet's pages are experimental.

For a hosting service, run `stet release --verify --target x86_64-linux-gnu` and then `stet deploy docker`, which adds a Dockerfile and out/backup. Ship everything in out/, and give it these settings. `stet doc DEPLOY BACKUPS` has the rest.
- HOST=0.0.0.0 serves other machines, and PORT is 8080 by default. HOSTS lists the names that people call it by, separated by commas, such as notes.example.com or a router's nas.lan or nas.fritz.box. The server refuses any other, apart from an address or a local name such as localhost.
- STET_BEHIND_PROXY=https says that a proxy in front of it handles TLS. With no proxy, as on a local network, set it to `none`. Passwords and cookies then travel unencrypted.
- DATA is the folder that it saves in, which has to be on a disk that lasts. After the first start, set DATA_THERE=1, so that it won't start empty if that disk is missing. Back it up with `out/backup --from FOLDER --to NEW_FOLDER`, and never with cp.
- ADMIN_EMAIL and ADMIN_PASSWORD add a manager. Use an address that's yours, since its mail can reset the password. If no manager can sign in, a new address adds another.
- SMTP is the mail relay's HOST:PORT, and SMTP_LOGIN is user:password@HOST if it needs a login. MAIL_FROM is the sender's address, and SITE_URL is where a mail's links lead.
