# Who Could Cover It

A skills self-assessment for one team. A lead lists the recurring duties and how many capable people each needs. Everyone rates themselves, and ticks what they'd like to learn. The lead then sees which duties rest on one person, tries out any set of absences, and pairs a willing learner with a teacher. A pairing is finished for good when the learner says that they can do the duty alone. There's also a grid of everyone's answers, which downloads as CSV.

People book their leave too, and the form warns of the duties that it would leave short. Outlook shows a lead the next 182 days of it, the gaps that it leaves in cover, and who could hand each duty over in time.

## Starting it
    ADMIN_EMAIL=you@example.com ADMIN_PASSWORD=choose-a-long-one stet run --watch

Open http://127.0.0.1:8081 and sign in as that admin, who is the first lead. Press "Admin" to set your name, add some duties, set the working days and the time zone in Outlook, and invite the team from People. Their invitations are printed in the terminal, since no mail relay is set. The server starts without those two settings too, but then it has no account to sign in to.

`stet prove --thorough` and `stet test --thorough --scripts` check it. The tests need Node 22.15 or later, Chromium and Python 3.9 or later.

## Limits
- Public holidays, half days and duties' due dates aren't known. Outlook counts every working weekday as a whole day, and shows a gap whether or not the duty falls due in it.
- A member's warning doesn't count other people's leave, which is private. So it misses a duty that's only short because two people's leave overlaps. A lead's warning and Outlook show that. The member is only told that others' leave isn't counted if they get a warning.
- An invitation from before the app recorded senders has no known sender, so it stays when whoever sent it is disabled or demoted. Withdraw it in People, or send it again to become its sender.
- Names with look-alike letters, such as a Latin and a Cyrillic a, count as different. So a teammate who sets out to can pass for another. People shows the leads each one's address.
- The blank Braille character, U+2800, counts as visible, so a name can show nothing or look just like another.
- A name that ends in U+202B is accepted, and scrambles the sentences that it's in.
- In a warning, a duty with a right-to-left name is drawn between its count and "working days".
- On a phone, the form for changing leave scrolls sideways if its person's name has a very long word.
- On a phone, a long link in a duty's description makes that duty's screen scroll sideways.
- If ADMIN_EMAIL's domain has an accent, as in lea@müller.example, that admin is added but can't sign in on the page.
- Inviting a pending address again under another name gives the new name the old one's leave, with no warning.
- People still says "invited" if the relay refused the mail, or if disabling and enabling the invitee ended their link. Send the invitation again.
- "Withdraw invitation" deletes that person's leave at one press, with no question.
- In a window that's too small to hold a form for leave, its warning has to be scrolled to.
- A printout of Outlook has at most 10,000 gaps, which is Stet's limit for a long list.
- One person's calls aren't limited, since everyone is an invited colleague. One with a script could keep the server busy or make its data grow.

## What's proved
These hold whatever is saved. A teammate is someone who hasn't been disabled, and a lead includes an admin. "Where the proofs stop", below, applies to all of them.

**Who can change what** (src/state.stet)
- Nobody changes someone else's ratings or ticks, whatever their role.
- Only a lead changes the duties, the working days, the time zone or someone else's leave, or says who has left.
- Only a lead starts, changes or removes a pairing, apart from its learner finishing it.

**Duties and answers** (src/duties.stet and src/skills.stet)
- If adding or editing a duty is accepted, it's saved as it was given. Retiring one or bringing it back keeps its details. None of those changes another duty.
- A rating or a tick for a current duty is accepted and saved as it was given, except that a tick is refused from someone who can already do it alone. Their other answers stay as they were.
- My skills is sent your own answers as you saved them. A lead's grid, and their screen for a duty, are sent everyone's.

**Cover, whoever is tried as away** (src/report_spec.stet and src/cover.stet)
- It has each current duty and each teammate once.
- A duty's cover is exactly the teammates who aren't away, and whose saved rating is "able alone" or "able to teach". So someone who has left or hasn't answered adds nothing, and nobody counts twice. The list of duties, a duty's screen, My skills and the grid count the same way, with nobody away.
- A duty is a weak spot exactly when it has fewer people than it needs, or fewer than two. Each person is listed with just the duties that they alone cover.
- A duty gets a suggestion exactly when it would still be weak once its learners could do it. A learner counts if their pairing is under way, and neither of its people is away.
- The suggested learner is present, has asked to learn, can't yet do it alone and isn't counted as a learner already. Someone who can do it with help comes first. The suggested teacher is present and can teach. Neither is left blank if anyone fits.
- Each duty comes with the saved answers of just those who are away, and of just those who are present and can do it with help.

**Pairings** (src/training.stet and src/state.stet)
- A lead can pair two teammates for a current duty exactly when the learner has asked to learn it, can't yet do it alone and isn't learning it from someone else, and the teacher says that they can teach it. That replaces a pairing that has finished or stopped, and has the new date.
- A pairing is finished once its learner rates themselves "able alone" or "able to teach". No other answer finishes it, and no answer undoes that. A finished pairing is never under way.
- The Training screen is sent every pairing of a current duty. My skills is sent just those that are your own and under way. Each has its people's saved names and the right stage.
- If a removal is accepted, that pairing is gone. Starting or removing one changes no other.

**Leave** (src/leave.stet)
- A booking is accepted exactly when it's for a teammate, is made by them or a lead, overlaps none of their other leave, and doesn't end before it starts, before today or over 730 days after today. A change is refused unless it meets the same terms.
- A booking or a change is saved as it was given, and cancelled leave is gone. None of the three changes any other leave, or a rating, a tick, a pairing or a stage.
- The list of leave has exactly the bookings that aren't over: a member's own, or for a lead, every teammate's.

**The warning about some leave** (src/warning.stet and src/warning_spec.stet)
- Just those who may book that person's leave can get it. It's empty if the server would refuse the dates.
- Otherwise it names exactly the current duties that the person could cover, and that would have too few people left on a working day of the leave, today or later. Each has its number of such days. A lead's warning counts everyone's leave, and a member's counts nobody else's.
- Whoever asks, each duty in it really would be short on at least that many days, counting everyone's leave.

**Outlook** (src/outlook_spec.stet, src/gaps.stet and src/handover_spec.stet)
- On each working day of the 182 from today, a current duty is in a gap exactly when a teammate who could cover it is on leave, and fewer are left than it needs. The gap has the right status, and says truly how many it has and needs.
- Each gap begins in those 182 days, and ends on the last working day before the people who are missing change, however much later that is.
- Nobody who is suggested as a gap's learner, or marked as in time for it, is on leave on any of its working days, wherever it ends.
- A gap comes with its duty's pairings that are under way, each rightly marked as in time or not. If those in time wouldn't make up its shortfall, it suggests a pair, or gives a reason if no pair fits. Otherwise it does neither.
- A suggested pair are teammates, and are in time. The learner has asked, can't yet do it alone and has no pairing under way for it, and the teacher can teach it.
- The step that finds gaps starts each as early as it can while the same people are missing.
- The step that chooses a pair takes the best that fits: a learner who is able with help, then the most shared days, then the fewest pairings. Its count of shared days is right, and its reason is the first that applies. Counting each person's pairings, and that Outlook lists what these two steps find just once and unchanged, are only tested.

**People** (src/people.stet)
- Disabling someone takes those whose invitations are recorded as theirs out of the team. Giving them a role takes out just those whom that role couldn't invite. Whoever is taken out has no leave left.
- Everyone else keeps their name, their place in the team, their invitation's sender and their leave. They do when someone is enabled, too.
- That accepting an invitation takes it off that record, and that a withdrawn link stops working, are only tested.

**Privacy** (src/access.stet and src/privacy.stet)
- A member isn't sent anyone else's tick, or a rating of theirs below "able alone".
- What a member gets for the list of duties, a duty's screen, My skills, their own training and a warning doesn't depend on any answer or pairing that's hidden from them. So no count, order or refusal there gives one away.
- None of those, nor their list of leave, depends on anyone else's leave.

### Where the proofs stop
- They cover a call to the server from its arguments to its result, if it doesn't panic. They don't cover the network, the page or the CSV file, and they take the word of Stet's libraries, such as the store. So it's only tested that a form asks for a warning about the person and dates that it shows.
- They trust the server to say who is calling, and to let only leads into the leads' calls.
- Finding today's date in the team's time zone, saving the settings as they were given, and which dates each chosen weekday stands for are only tested.
- A change that's "accepted" above still has to pass the checks at run time, below. That those let a valid one through is only tested.
- That a new booking or duty gets an id of its own, and so doesn't replace an older one, is only tested.
- They go by the saved lists of names and of who has left, and not by the accounts. That those lists agree with the accounts is checked whenever they change. That each new account gets a name, and that no name is left without an account, is only tested.
- A new query isn't covered until it has claims of its own.

## What's checked in other ways
**By the compiler** (src/main.stet): a query can only reach saved answers, pairings and leave through four functions in src/access.stet, each of which is proved to hide what its user may not see. Only one mutation can disable or enable an account, and it's proved to do that to just the account that's named, and to record it in the departures. The report and the warning are queries, so neither trying out absences nor seeing a warning can change the tables.

**At run time:** that whoever sends an invitation or changes its role is recorded as its sender, and that no change leaves one pending if its known sender couldn't still send it. Also that only a lead sets someone else's name, that a new name can be read and isn't another duty's or teammate's, and the limits on a duty's fields, such as that it needs at least one person. Also that a week has a working day, and that no change leaves overlapping leave, or leave whose person is gone.

## What's only tested
- Accounts and roles, and that the leads' calls refuse members. src/invitations.tests compares invitations and their links with a plain model. Which names count as the same or as unreadable (src/naming.stet).
- That no other call gives away a private answer, someone's leave or an email address, even by a refusal. src/access.tests plays scenes with and without a secret, as a bystander and as the learner's teacher.
- The order of lists, and sharing suggestions among equals, in which a finished pairing counts for nothing. How many duties each person has still to rate, the duty's name on a pairing, and the list of retired duties.
- The order of gaps, the names of a gap's duty and missing people, choosing between equal handovers by name, the leave on Outlook's timeline, and who Cover says is on leave today. src/outlook_model.tests compares all of Outlook's gaps, and the warnings, with a plain model, which tries each day's leave on Cover. That an unknown time zone is refused, and that a disabled person's own leave is kept.
- That valid changes to duties, people, leave and the settings, and removing a pairing or leave, are accepted. That changes are kept through races, lost replies and restarts, and that older data opens (src/older_data.tests).
- That a warning moves no field or button, holds up no press, and is only about dates that its form accepts.
- Printouts. test/printouts.py has Chromium print Outlook and the grid on A4, for 40 people and 100 duties, and reads each page back. No other browser is tried.
- Everything else that the page shows, and the CSV file. test/large_team.py checks the built server with 50 people, 100 duties and 500 pending invitations, before and after some of them leave. With ten bookings each, over half a year or two years, it checks that Outlook answers in under a second, as does the warning for two years of leave.

## Reading the code
NOTES.md has the rules in a user's words. src/ is the server: start at state.stet and access.stet. site/src/ is the page, and share/ has the definitions that both use. The screens are read back against the teams in src/sample_team.tests and src/holiday_team.tests.

The page uses Stet's look, data_table, dialog, toasts, menus, tooltips, combobox, relative_time, avatar and icons. It leaves out combobox's MultiSelect for absences, since a lead flips people in and out many times, and a button for each keeps the whole team in view. People and Training are the look's lists and not data tables, since they're short and need no sorting or searching. Outlook's timeline isn't one either, since a bar spans many days' columns, and Stet has no part for charts here.

## Putting it online
Stet's pages are experimental.

For a hosting service, run `stet release --verify --target x86_64-linux-gnu` and then `stet deploy docker`, which adds a Dockerfile and out/backup. Ship everything in out/, and give it these settings. `stet doc DEPLOY BACKUPS` has the rest.
- HOST=0.0.0.0 serves other machines, and PORT is 8080 by default. HOSTS lists the names that people call it by, separated by commas, such as notes.example.com or a router's nas.lan or nas.fritz.box. The server refuses any other, apart from an address or a local name such as localhost.
- STET_BEHIND_PROXY=https says that a proxy in front of it handles TLS. With no proxy, as on a local network, set it to `none`. Passwords and cookies then travel unencrypted.
- DATA is the folder that it saves in, which has to be on a disk that lasts. After the first start, set DATA_THERE=1, so that it won't start empty if that disk is missing. Back it up with `out/backup --from FOLDER --to NEW_FOLDER`, and never with cp.
- ADMIN_EMAIL and ADMIN_PASSWORD add an admin. Use an address that's yours, since its mail can reset the password. If no admin can sign in, a new address adds another. Any admin can demote or disable the others.
- SMTP is the mail relay's HOST:PORT, and SMTP_LOGIN is user:password@HOST if it needs a login. MAIL_FROM is the sender's address, and SITE_URL is where a mail's links lead.
