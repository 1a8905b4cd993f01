# Notes

## Open questions
None.

## Rules that always hold

### Who may see and do what
One server is for one team, and people get in only by a lead's invitation. A lead is also a member, who rates themselves and counts as cover like anyone else. Nobody may do more than this table allows.

| Who | May |
|-|-|
| A visitor | Sign in, accept an invitation or reset a password, and see nothing of the team |
| A member | Rate themselves, tick what they'd like to learn, see the duties and who covers each, see the training that they're part of, and book, change, cancel and see their own leave |
| A lead | Also add, edit and retire duties, see everyone's answers, try out absences, start, change and remove pairings, invite and disable members, manage anyone's leave, see Outlook, and set the working days and the time zone |
| An admin | Also give roles, and demote or disable any other lead or admin |

- Nobody but me can change my ratings or my ticks, not even a lead or an admin.
- The whole team sees what I can do alone or teach. Other members can't tell whether I'm unfamiliar with a duty, need help with it or haven't answered. Nor can they tell that I'd like to learn it, unless a lead makes one of them my teacher.
- Other members can't tell whether I've booked any leave, or when, even from a refusal or a warning.

### Invitations
- An invitation is pending until it's accepted or withdrawn, even if its link has expired or the invited person is disabled. Its sender is whoever last sent it, or last changed its role.
- It can be accepted only while its sender could still send it. So disabling someone withdraws their pending invitations in the same step, and lowering their role withdraws just those that the new role couldn't send. Enabling or promoting them brings none back. The exception is an old invitation with no known sender (README.md, Limits).

### Cover
"Away" and "present" are about a trial of absences, and never about leave.
- Each duty needs at least one person.
- A duty's cover is just those who are present and can do it alone or teach it. An unanswered rating counts for nothing, and nor does anyone whose account is disabled.
- A trial of absences saves nothing, and is kept only in the page's address.

### Suggestions and training
- A learner is suggested or paired only if they've asked to learn that duty and can't yet do it alone, and a teacher only if they say that they can teach it. Nobody who is away is suggested, and nobody who has left is suggested or paired.
- A weak spot gets a learner whenever a willing one is present, and a teacher whenever one is present, until enough people are learning it for it to stop being weak.
- A pairing is finished for good once its learner rates themselves able alone or able to teach, however briefly, even in older data. It's then never under way, so neither of its people is told that they're learning or teaching, it takes the place of no suggestion, and it adds to nobody's workload. The learner is in training for that duty again only if a lead pairs them afresh, with any teacher, which replaces the finished pairing and has the new date.

### Leave
- Leave includes its first and last days, and may begin in the past. It's refused, with the reason, if it overlaps that person's other leave, even leave that's over, or ends before it starts, before today or over 730 days after today.
- "Today" is the date in the team's time zone, which starts as UTC. The team has at least one working weekday, and starts with Monday to Friday.
- A disabled person's leave is hidden and ignored until they're enabled, and none can be booked for them. A withdrawn invitee's goes with them.
- Leave never changes a rating, a tick, a pairing or a stage. Only Leave and Outlook go by it, apart from Cover naming whoever is on leave today.

### Warnings of short duties
- Once a form for booking or changing leave has its person and both dates, it lists the duties that the leave would leave short, in order of name, each with its number of days. If there are none, or the form would refuse the dates, it shows nothing.
- A day counts for a current duty if it's a working day of that leave, today or later, its person could cover the duty, and fewer people than it needs would be left. Days beyond Outlook's 182 count too.
- A lead's warning counts who is left as Outlook does, and a member's counts nobody else as on leave. So a member's may have fewer duties or days, but each duty in any warning really would be short on at least as many days as it says.
- A warning saves nothing, and never stops a booking or a change or costs a press. Its form doesn't wait for it, and the fields and buttons stay put as it appears, changes or goes.

### Gaps and handovers
- Outlook covers 182 days from today. On each working day of those, a current duty is in a gap exactly when someone who could cover it is on leave, and trying that day's leave on Cover would show it uncovered or short-handed. Being in training closes no gap.
- A gap is a longest run of such days on which the same people who could cover it are on leave. A day that isn't worked never breaks one. It's listed if its first day is among the 182, and runs to its true end, however far past them that is.
- A learner and a teacher are in time for a gap if they have a shared day, and the learner is on leave on none of the gap's working days, wherever it ends. A shared day is a working day from today until the day before the gap on which neither is on leave. The teacher may be the one who is going.
- A gap needs a handover unless its duty's pairings that are under way and in time would make up its shortfall. It then gets one whenever a pair fits, which means that they're in time and the learner has no pairing under way for that duty.

### Printouts
- A printout of Outlook or the grid leaves out no day and no person that its screen has. The exception is any gap after the first 10,000 (README.md, Limits).

## Other rules that a user would notice

### Names
- Names that differ only in case, in spacing or in invisible characters are the same name. One that shows nothing, or has U+202E, which turns the text after it backwards, is refused. The exceptions are look-alike letters, the blank U+2800 and the direction mark U+202B, which all get through (README.md, Limits).
- A person's name has up to 100 characters. Nobody can take a current teammate's, or be invited under it. If someone's is taken while they're disabled, they can't be enabled until the other person changes it.
- An admin who is added by ADMIN_EMAIL starts as "Admin", or if that's taken, as "Admin 2" and so on.

### People
- Someone who has been invited is in the team at once, with nothing rated, and leave may be booked for them. Someone who is enabled again gets their ratings back.
- Inviting a pending address again replaces its name and role, with no warning.
- People names the sender beside each pending invitation. If a disabling or a lower role would withdraw any, the page first names those invited people and asks. If more are invited while it's asking, it asks once more and no further, so that nobody can put off their own removal.

### Duties and answers
- No two duties share a name, even if one is retired. A name has up to 80 characters and a description up to 600, and a duty needs up to 99 people.
- A duty is retired and never deleted, and comes back with its ratings and pairings. Editing a duty keeps its ratings.
- A rating can be taken back. A tick is ignored while its owner can do the duty alone, and comes back if they lower their rating. It counts even with no rating beside it, and its owner is then ranked like someone who is unfamiliar.

### Cover
- Weak spots are listed as uncovered, then short-handed, then resting on one. Within each, the more frequent duty comes first, and then they go by name.
- The suggested learner is one who can do it with help, if there is one. Among equal learners or teachers, it's whoever is in the fewest pairings and earlier suggestions, and then the first by name.
- While enough people are learning a weak spot, its card shows their pairings in place of a suggestion, however old they are. A card says how long ago each of its pairings was made.
- Someone who can do a weak duty with help, but hasn't asked to learn it, is mentioned to the lead.
- During a trial, a pairing doesn't count if either of its people is away, neither as help for its duty nor as work for the other person. Its card still lists it.
- Cover names whoever is on leave today beside its trial of absences, so not until there's a duty. Its button adds them to any trial that's already there.

### Training
- A learner has one teacher for a duty at a time. To change the teacher of a pairing that's under way, remove it first.
- A pairing that stopped without ever finishing goes on again if its people change their answers back.
- The leads' list has a pairing until it's replaced or removed. A finished one shows "Learner has stopped" if the learner has left, otherwise "Learned" while they can do the duty alone or teach it, and otherwise "Needs a refresher", which is listed just before "Under way".
- Nobody is mailed about a pairing.

### Leave and Outlook
- Leave is listed until its last day has passed, so a refusal for overlapping it gives its dates.
- A warning is under its form's buttons, and a long one scrolls by itself. Its start is in view, except in a window that's too small to hold the form (README.md, Limits).
- Outlook's timeline has a row for each person who has leave in its 182 days. If it has more to the side, the page says so.
- Gaps go by their first day, and then in the order of weak spots. Each links to Cover, with everyone who is on leave on its first day tried as away. Each lists its duty's pairings that are under way, and marks those that aren't in time.
- A gap suggests one pair at a time. It prefers a learner who is able with help, then the most shared days, then the fewest pairings under way for the two together, then the learner's name and then the teacher's. Other suggestions don't count, and nor do a retired duty's pairings.
- If no pair fits, a gap gives the first reason that applies: no willing learner is free, nobody can teach it, or no shared day is left. A learner is free if they aren't already learning that duty, and have no leave on the gap's working days.

### Phones and paper
- On a phone that's 390 pixels wide, a link to every screen is in view, and nothing on Leave or Outlook scrolls sideways but the timeline. The exception is the form for changing leave, if its person's name has a very long word (README.md, Limits).
- In the grid, the people's columns are equally wide, and such a phone shows each duty, its status and at least three people. If there are more to the side, the page says so, and the duty stays in view as they scroll.
- A printed grid has a table for every six people, in the screen's order of duties, with each status under its duty. Each page has its people's and its duties' names.
- A printed timeline fits the paper's width, and each page of it has the dates.
