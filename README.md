# Who Could Cover It

This web app shows a team which of its duties rest on one person, and who is closest to being able to cover them.

A lead lists the recurring duties, and how many capable people each needs. Everyone rates themselves on each duty, and ticks those that they'd like to learn. The lead then has three views of the team:
- **Cover** shows the weak spots, and suggests a willing learner and a teacher for each. A weak spot is a duty that has fewer capable people than it needs, or has only one. The lead can try out any set of absences there.
- **Outlook** shows the next 182 days of booked leave, the gaps that it leaves in cover, and who could hand each duty over in time. The form for booking leave warns of the duties that it would leave short.
- **Grid** has everyone's answers, and downloads as CSV.

## Try it
Start the server from this folder. It saves its data in data/, and this example takes that to be new.

    ADMIN_EMAIL=you@example.com ADMIN_PASSWORD=choose-a-long-one stet run

1. Once it prints `ready 8080`, open http://127.0.0.1:8080, and sign in with that address and password. You're the first lead, and are called Admin.
2. Go to Duties, and press "Add a duty". Name it Payroll, set "Capable people needed" to 1, and press "Add duty" and then "Close".
3. Go to My skills, and press "Can teach" beside Payroll.
4. Go to People, and invite Bo at bo@example.com. No mail relay is set, so the terminal prints his invitation. Its link begins with `http://127.0.0.1:8080/reset#`.
5. Open that link in a private window, and set a password for Bo. Press "Sign in with it", sign in as bo@example.com, and tick "I'd like to learn" beside Payroll.
6. Back in your own window, go to Cover. **Payroll is a weak spot,** marked "Rests on one". Its suggested learner is Bo, and its suggested teacher is Admin.
7. Go to Leave, and press "Book leave". Choose Admin, and the Monday and Friday of the week after next. The form warns "Payroll: 5 working days". Press "Book".
8. Go to Outlook. **Payroll has a gap** in that week, marked "Uncovered", and Bo and Admin are suggested for the handover. Press "Pair them", and the gap says "Bo is learning it from Admin."

For a real team, press "Admin" to set your own name, set the working days and the time zone in Outlook, and see "Putting it online", below. A new server that's started without those two settings has no account to sign in to.

## Limits

### Most teams will meet these
- The app doesn't know about public holidays, half days or when a duty is due. Outlook counts every working weekday as a whole day, and shows a gap whether or not the duty falls due in it.
- A member's warning doesn't count other people's leave, which is private. So it misses a duty that's only short because two people's leave overlaps. A lead's warning and Outlook show that. The member is only told that others' leave isn't counted if they get a warning.
- With slow replies, pressing "Save" in the team calendar before its time zones arrive gets "This form hasn't finished loading", and has to be done again.

### Invitations
- "Withdraw invitation" deletes that person's leave at one press, with no question.
- Inviting a pending address again under another name gives the new name the old one's leave, with no warning.
- People still says "invited" if the relay refused the mail, or if disabling and enabling the invitee ended their link. Send the invitation again.
- An invitation from before the app recorded senders has no known sender, so it stays when whoever sent it is disabled or demoted. Withdraw it in People, or send it again to become its sender.

### Small screens and paper
- On a phone, a long link in a duty's description makes that duty's screen scroll sideways.
- On a phone, the form for changing leave scrolls sideways if its person's name has a very long word.
- In a window that's too small to hold a form for leave, its warning has to be scrolled to.
- A printout of Outlook has at most 10,000 gaps, which is Stet's limit for a long list.

### Unusual names and addresses
- In a warning, a duty with a right-to-left name is drawn between its count and "working days".
- If ADMIN_EMAIL's domain has an accent, as in lea@müller.example, that admin is added but can't sign in on the page.
- A name that ends in U+202B is accepted, and scrambles the sentences that it's in.

### A teammate who sets out to cause trouble
- Names with look-alike letters, such as a Latin and a Cyrillic a, count as different, so one teammate can pass for another. People shows the leads each one's address.
- The blank Braille character, U+2800, counts as visible, so a name can show nothing or look just like another.
- One person's calls aren't limited, since everyone is an invited colleague. Someone with a script could keep the server busy or make its data grow.

## What's proved and what's only tested
`stet prove --thorough` proves the claims, and `stet test --thorough --scripts` runs the tests. The tests need Node 22.15 or later, Chromium and Python 3.9 or later.

### Proved
These hold whatever is saved. A teammate is someone who hasn't been disabled, a lead includes an admin, and retired duties are left out of cover, warnings and gaps. The claims in src/ have the details.

- **Who can change what.** Nobody changes someone else's ratings or ticks. Only a lead changes the duties, the calendar, someone else's leave or who has left. Only a lead changes a pairing, apart from its learner finishing it.
- **Privacy.** A member isn't sent anyone else's tick, or a rating of theirs below "able alone". What they get for the duties, My skills, their own training and a warning doesn't depend on any answer, pairing or leave that's hidden from them, even when it's a refusal. Nor does their list of leave depend on anyone else's.
- **Saving.** A duty, a rating, a tick or a booking that's accepted is saved as it was given, and changes no other of its kind.
- **Cover.** A duty's cover is exactly the teammates who aren't away, and who can do it alone or teach it. It's a weak spot exactly when that's fewer than it needs, or fewer than two.
- **Suggestions on Cover.** A duty gets one exactly when it would still be weak once its learners could do it. The learner is present, has asked to learn, can't yet do it alone and isn't counted as a learner already. The teacher is present and can teach. Neither is left blank if anyone fits.
- **Pairings.** A pairing starts only with a willing learner and a teacher who are both teammates. It's finished once the learner says that they can do the duty alone or teach it, and no later answer undoes that.
- **Leave.** A booking is accepted exactly when it's for a teammate, is made by them or a lead, overlaps none of their other leave, and doesn't end before it starts, before today or over 730 days after today. A change is refused unless it meets the same terms.
- **Warnings.** For dates that the server would accept, a warning has exactly the duties that the leave would leave short, each with its number of working days. A member's counts nobody else's leave, but is never a false alarm.
- **Gaps.** On each working day of the 182, a duty is in a gap exactly when a teammate who could cover it is on leave, and fewer are left than it needs. Each gap runs to its true end.
- **Handovers.** Unless a gap's pairings that are in time would make up its shortfall, it suggests a pair whenever one fits. A pair fits if the learner is willing, isn't learning the duty already, is on leave on none of the gap's working days, and shares a working day with the teacher before then. No learner who is marked as in time is on leave during the gap's working days either.
- **People who leave.** Disabling someone removes those whose pending invitations are recorded as theirs. Giving them a role removes just those whom that role couldn't invite. Everyone else keeps their place and their leave.

The proofs follow a call to the server from its arguments to its result, if it doesn't panic. They take the word of Stet's libraries, such as the store, and trust the server to say who is calling and to let only leads into the leads' calls. They go by the saved lists of names and of who has left, and not by the accounts. A call that they say is accepted still has to pass the checks below.

The compiler also checks that a query reaches saved answers, pairings and leave only through src/access.stet, and that trying out absences or seeing a warning can't change what's saved.

### Checked on every change
These aren't proved, but a change that would break one is refused (src/state_rules.stet).
- A new name can be read, and isn't another teammate's or duty's. Only a lead sets someone else's name. A duty's fields are within their limits, and the week has a working day.
- The lists of names and of who has left agree with the accounts, whenever those lists change.
- An invitation's sender is recorded, and it stays pending only while they could still send it.
- Nobody's leave overlaps their other leave, or outlasts their place in the list of names.

### Only tested
- **The page** is only tested, and so are the CSV file and the printouts, with Chromium as the only real browser. That includes that a form asks for a warning about the person and dates that it shows, and that a warning never holds up a press.
- **Accounts, roles and mailed links** are only tested, as is keeping members out of the leads' calls, and which names count as the same or as unreadable. So is that no call beyond those under Privacy gives away a secret, such as an email address.
- **Dates** are only tested where they depend on the calendar: saving it, finding today in its time zone, and which dates its weekdays stand for.
- **Order and choice among equals** are only tested. So are the names on a gap, that each gap is listed just once, the timeline, who is on leave today, and how many duties each person has still to rate. Slow, plain models check the gaps, the handovers and the warnings on drawn teams.
- **Keeping data** is only tested: that valid changes get through, that new rows get ids of their own, that changes last through races, lost replies and restarts, and that older data opens.
- **Speed** is tested with 50 people, 100 duties and ten bookings each. Outlook and the longest warning each answer in under a second, and an extreme Outlook in under three.

## Reading the code
NOTES.md has the rules in a user's words, and AGENTS.md says how to work here. The server is in src/, where state.stet, state_rules.stet and access.stet are the places to start. The page is in site/src/, and share/ has the definitions that both use. The tests' helpers and sample teams are in src/helpers/.

The page uses Stet's look, data_table, dialog, toasts, menus, tooltips, combobox, relative_time, avatar and icons. It leaves out combobox's MultiSelect for absences, since a lead flips people in and out many times, and a button for each keeps the whole team in view. People and Training are the look's lists and not data tables, since they're short and need no sorting or searching. Outlook's timeline isn't one either, since a bar spans many days' columns, and Stet has no part for charts here.

## Putting it online
Stet's pages are experimental.

For a hosting service, run `stet release --verify --target x86_64-linux-gnu` and then `stet deploy docker`, which adds a Dockerfile and out/backup. Ship everything in out/, and give it these settings. `stet doc DEPLOY BACKUPS` has the rest.
- HOST=0.0.0.0 serves other machines, and PORT is 8080 by default. HOSTS lists the names that people call it by, separated by commas, such as notes.example.com or a router's nas.lan or nas.fritz.box. The server refuses any other, apart from an address or a local name such as localhost.
- STET_BEHIND_PROXY=https says that a proxy in front of it handles TLS. With no proxy, as on a local network, set it to `none`. Passwords and cookies then travel unencrypted.
- DATA is the folder that it saves in, which has to be on a disk that lasts. After the first start, set DATA_THERE=1, so that it won't start empty if that disk is missing. Back it up with `out/backup --from FOLDER --to NEW_FOLDER`, and never with cp.
- ADMIN_EMAIL and ADMIN_PASSWORD add an admin. Use an address that's yours, since its mail can reset the password. If no admin can sign in, a new address adds another. Any admin can demote or disable the others.
- SMTP is the mail relay's HOST:PORT, and SMTP_LOGIN is user:password@HOST if it needs a login. MAIL_FROM is the sender's address, and SITE_URL is where a mail's links lead.
