# Notes

## Open questions
The brief is silent on these, and each has the answer that the app gives today.

- **Is one server for one team?** Yes. People get in by a lead's invitation.
- **Is a lead also a member?** Yes. Leads rate themselves, and count as cover like anyone else.
- **Is a duty weak if it needs one person and has exactly one?** Yes, since it rests on that person. One that needs two and has two is "just enough", and isn't a weak spot.
- **Who sees a rating?** The whole team sees who can do a duty alone or teach it. Lower ratings, and what someone would like to learn, are between that person and the leads, so that it's easy to be honest.
- **Can someone who is away be the suggested learner?** No. Both people in a suggestion are present.

## Rules that always hold

### Who may see and do what
| Who | May |
|-|-|
| A visitor | Sign in, accept an invitation or reset a password, and see nothing of the team |
| A member | Rate themselves, tick what they'd like to learn, see the duties and who covers each, and see the training that they're part of |
| A lead | Also add, edit and retire duties, see everyone's answers, try out absences, pair a learner with a teacher, and invite and disable members |
| An admin | Also give roles, and demote or disable any other lead or admin |

### Ratings
- Nobody but me can change my ratings or my ticks, not even a lead or an admin.
- Other members can't tell whether I'm unfamiliar with a duty, need help with it or haven't answered. Nor can they tell that I'd like to learn it, unless a lead makes one of them my teacher.

### Cover
- Only a lead changes the duties, and each duty needs at least one person.
- A duty's cover is just those who are present and can do it alone or teach it.
- An unanswered rating counts for nothing, and nor does anyone whose account is disabled.
- Trying out absences changes nothing that's saved.

### Suggestions and training
- Nobody is suggested as a learner, or paired as one, unless they've asked to learn that duty and can't yet do it alone.
- Nobody is suggested as a teacher, or paired as one, unless they say that they can teach that duty.
- Nobody who is away is suggested.
- A weak spot gets a learner whenever a willing one is present, and a teacher whenever one is present.
- Only a lead pairs people, or removes a pairing.

## Other rules that a user would notice
None yet.
