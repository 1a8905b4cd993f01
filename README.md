# Who Could Cover It

A skills self-assessment for one team. A lead lists the recurring duties and how many capable people each needs. Everyone rates themselves, and ticks what they'd like to learn. The lead then sees which duties rest on one person, tries out any set of absences, and pairs a willing learner with a teacher. A pairing is done when the learner says that they can do the duty alone. There's also a grid of everyone's answers, which downloads as CSV.

## Starting it
    ADMIN_EMAIL=you@example.com ADMIN_PASSWORD=choose-a-long-one stet run --watch

Open http://127.0.0.1:8081 and sign in as that admin, who is the first lead. Press "Admin" to set your name, add some duties, and invite the team from People. Their invitations are printed in the terminal, since no mail relay is set. The server starts without those two settings too, but then it has no account to sign in to.

`stet prove --thorough` and `stet test --thorough --scripts` check it. The tests need Node 22.15 or later, Chromium and Python 3.9 or later.

## What's proved
For every change that the server can make (src/state.stet):
- Nobody changes someone else's ratings or ticks, whatever their role.
- Only a lead or an admin changes the duties or the pairings, or says who has left.
- A pairing starts only if the learner has asked to learn and can't yet do it alone, and the teacher says that they can teach it.

For any list of ratings and any absences (src/cover.stet, src/suggest.stet and src/report.stet):
- Cover is exactly those who are present and can do the duty alone or teach it, so an unanswered rating adds nothing.
- A duty is a weak spot exactly when it has fewer people than it needs, or fewer than two.
- A suggested learner is present and has asked to learn. A suggested teacher is present and can teach.
- Among the people that it's told are available, the chooser finds a learner and a teacher whenever there is one, and prefers a learner who can already do it with help.

For the only two functions through which a query can reach saved answers (src/access.stet):
- Someone else's answer reaches a member without its tick, and without its rating if that's below "able alone".
- A member is only given a pairing that's their own and under way.

## What's only tested
Looking up the right answers for those rules and functions, and leaving out people who have left. Working out how a pairing is going, allowing for it in suggestions, and sharing suggestions among equals. That no reply gives a private answer away by some other route, and that the leads' queries refuse members. That valid changes are accepted, and kept through races, lost replies and restarts. Accounts, and everything that the page shows. test/large_team.py checks the built server with 30 people and 100 duties.

## Reading the code
NOTES.md has the rules in a user's words. src/ is the server: start at state.stet and access.stet. site/src/ is the page, and share/ has the definitions that both use. The screens are read back against the team in src/sample_team.tests.

The page uses Stet's look, data_table, dialog, toasts, menus, tooltips, relative_time, avatar and icons. It leaves out combobox's MultiSelect for absences, since a lead flips people in and out many times, and a button for each keeps the whole team in view. People and Training are the look's lists and not data tables, since they're short and need no sorting or searching.

## Putting it online
Stet's pages are experimental.

For a hosting service, run `stet release --verify --target x86_64-linux-gnu` and then `stet deploy docker`, which adds a Dockerfile and out/backup. Ship everything in out/, and give it these settings. `stet doc DEPLOY BACKUPS` has the rest.
- HOST=0.0.0.0 serves other machines, and PORT is 8080 by default. HOSTS lists the names that people call it by, separated by commas, such as notes.example.com or a router's nas.lan or nas.fritz.box. The server refuses any other, apart from an address or a local name such as localhost.
- STET_BEHIND_PROXY=https says that a proxy in front of it handles TLS. With no proxy, as on a local network, set it to `none`. Passwords and cookies then travel unencrypted.
- DATA is the folder that it saves in, which has to be on a disk that lasts. After the first start, set DATA_THERE=1, so that it won't start empty if that disk is missing. Back it up with `out/backup --from FOLDER --to NEW_FOLDER`, and never with cp.
- ADMIN_EMAIL and ADMIN_PASSWORD add an admin. Use an address that's yours, since its mail can reset the password. If no admin can sign in, a new address adds another. Any admin can demote or disable the others.
- SMTP is the mail relay's HOST:PORT, and SMTP_LOGIN is user:password@HOST if it needs a login. MAIL_FROM is the sender's address, and SITE_URL is where a mail's links lead.
