# Reviews

## 8 January 2027, at d575354
Four bugs, all small. I found no lost data, leak, panic or wrong count from the server.

The cases use the ticket's team: Lea is a lead, only Ann can do Payroll, which needs 1, and Ann, Bo and Di can do Invoices, which needs 2. They ran on the built server, with Chromium in US English, on Friday 8 January 2027.

### Bugs, worst first
1. **A warning that arrives during a press on "Book" or "Save" stops it.**
   - Input: replies take 600 ms. Ann fills in 15 to 26 March 2027, and 540 ms after her last key, clicks the middle of "Book", holding the mouse button for 100 ms.
   - Right: it's booked. NOTES.md says "A warning never stops a booking or a change". The same press does book for Cy, who gets no warning.
   - Seen: the warning appears, the button moves 57 pixels down, and nothing is booked. The form stays open, and doesn't say that the press was lost. It's the same with replies of 300 ms and a press at 240 ms, and with "Save" after changing the last day to 17 March. Presses at 200 ms and 900 ms book.
2. **The form for new leave warns, with a misleading count, about dates that it refuses.**
   - Input: Ann types 03/15/27 as the first day, which the field takes as the year 0027, and 03/26/2027 as the last.
   - Right: no warning. NOTES.md says that if "the dates would be refused, it shows nothing". The form for changing leave shows none for the same typing.
   - Seen: "Payroll: 56 working days", for a fortnight that has 10. "Book" is refused with "Enter the year in full.", and the warning stays beside that.
3. **A name can show nothing, or look just like a teammate's.**
   - Input: Cy renames themselves to the one character U+2800, the blank Braille pattern. Di renames herself to "Ann" followed by U+2800. Lea adds duties called U+2800, and "Payroll" followed by U+2800.
   - Right: all four are refused. NOTES.md refuses a name "that shows nothing", and says that names which differ only in spacing or invisible characters are the same. U+3164 and "Ann" with U+200B are refused.
   - Seen: all four are saved. Cover shows a person and a weak spot with no name, and two people called Ann. It takes someone who sets out to do it.
4. **On a phone, the form for changing leave scrolls sideways if its person has a very long word in their name.**
   - Input: Cy's name is 100 Ws, which is allowed. At 390 pixels wide, they press "Change".
   - Right: NOTES.md says that at that width "nothing on Leave or Outlook scrolls sideways but the timeline".
   - Seen: the heading is cut off, and the dialog scrolls, with 1,601 pixels of content in 354. Both buttons are still in view, and a word of 28 ordinary letters fits.

### For the owner to decide
These follow README.md and NOTES.md, but could hurt someone.
- **A member can get no warning for leave that makes a gap.** With Ann's 15 to 26 March booked, Di fills in 18 to 30 March and sees nothing. She books, and Invoices is short on 7 days. The ticket says to count as Outlook does, and this is the open question in NOTES.md. The line that says others' leave isn't counted only comes with a warning, so Di isn't told that either.
- **A handover at the end of Outlook can go to someone who will be away.** Outlook's last day is 8 July. Ann books 8 to 23 July, and Bo 9 to 23 July. Payroll's gap is given as just 8 July, and Bo is suggested to learn it, though he's on leave for 11 of Ann's 12 working days.
- **Inviting a pending address again under another name hands over its leave.** Lea invites Ed, books leave for him, and then invites the same address as Flo. With no warning, Ed is gone and Flo has his booking.
- **A look-alike letter lets one member pass for another.** Bo can rename himself "Ann" with a Cyrillic A.

### What I tried, and found right
- A visitor and a member on the leads' queries, screens and download, and on someone else's leave and warning. A lead inviting a pending admin's address again.
- A booking sent twice, also after a restart and by another person. Twenty overlapping bookings at once. A killed server, and ADMIN_EMAIL set to a member's or an invitee's address.
- Leave that ends yesterday, today, and 730 and 731 days ahead, years 0 and 9999, and every listed time zone. In scenes, a form that's open over midnight, and an invitation that's 100 days old.
- With a form open: a reload, going offline, the session ending, someone else changing that booking, and its person being renamed, disabled and enabled.
- 51 people, 100 duties and 490 bookings. Outlook's 1,499 gaps came in 0.06 s, and the page scrolls to the last of them and prints them all. Searching Leave, and names with formulas, quotes and line breaks in the CSV file.

I didn't try a real phone, another browser, a real mail relay or a backup.

## 8 January 2027, a second look, at d19f18b
Six more bugs, all small. I found no lost data, leak, panic or wrong count from the server. The code hasn't changed since the review above, so I didn't try its four bugs again.

This one looked at accounts, mail, saved files, printing and the screens other than Leave. The team, the browser and the date are as above.

### Bugs, worst first
1. **A printed Outlook leaves out the last seven weeks of leave, and doesn't say so.**
   - Input: Di books 14 June to 2 July 2027. Lea prints Outlook on A4, in portrait.
   - Right: the timeline has all 182 days, or says that it doesn't. NOTES.md says "If it has more to the side, the page says so", and the ticket complains of just such an empty row.
   - Seen: the heading says "8 January to 8 July 2027", but the timeline stops at 17 May, and Di's row is empty. Her leave makes no gap, so it's nowhere on the printout. In landscape it all fits.
2. **A printed grid leaves out the last people of a large team, and doesn't say so.**
   - Input: 40 people with one-word names, about half of whom have ticked Payroll. Only Zelda can do Tax. Lea prints the grid on A4, in portrait.
   - Right: everyone is there, or the page says that there are more, as NOTES.md has it.
   - Seen: the 31st person is cut in half, and the last nine are missing. Tax says "Rests on one" beside a row in which nobody has rated it. With 16 people, everyone is printed.
3. **The first admin can't sign in with their address if its domain has an accent.**
   - Input: start a new server with ADMIN_EMAIL=lea@müller.example, and sign in on the page with that address and its password.
   - Right: she's signed in, as README.md says under "Starting it", or else the server refuses the setting.
   - Seen: the server starts and adds her, and the page says "Those details don't match an account." The same address and password work in a direct call to `account/sign_in`. There's no other account to sign in to.
4. **A duty with a right-to-left name is separated from its count in a warning.**
   - Input: only Ann can do a duty called "משמרת 2" (Shift 2), which needs 1. She has booked 15 to 26 March, and presses "Change".
   - Right: the name, and then "10 working days", as for Payroll on the line above.
   - Seen: from left to right, the line reads "10 :2", then the Hebrew word, then "working days". A name with no digit, such as "שכר", also comes between "10" and "working days".
5. **A name can still turn the text after it around.**
   - Input: Ann renames herself to "Ann" followed by U+202B, which starts right-to-left text. Lea tries her as away on Cover.
   - Right: it's refused, as it is with U+202E. NOTES.md refuses a name "that would turn the text after it backwards".
   - Seen: it's saved. Payroll's card reads "Without Ann.nobody can do it alone ," and "Nobody can teach it but Annwho , .would be away". Cancelling her leave asks "Cancel Ann?s leave, 15 to 26 March 2027'". The letters of each word stay in order.
6. **On a phone, a link in a duty's description runs off its screen.**
   - Input: the description is `Steps: https://docs.example.com/document/d/1BxiMVs0XRA5nFMdKvBdBZjgmUUqptlbs74OgvE2upms/edit`. Open the duty at 390 pixels wide.
   - Right: it wraps, as a long link does on My skills. NOTES.md has no rule for this screen's width, but a link to the instructions is an ordinary thing to put there.
   - Seen: the link is cut off at the edge, and the whole page scrolls sideways, with 642 pixels of content.

### For the owner to decide
These break no rule in README.md or NOTES.md, but could hurt someone.
- **People says "invited" for someone who has no way in.** If the relay refuses a mistyped address with 550, the invitation is accepted and only the server's log says that its mail wasn't sent. If an invitee is disabled and enabled again, their link stays dead and no new one is mailed, even when they ask for one. In both cases the lead has to guess that it needs sending again.
- **"Withdraw invitation" deletes that person's leave at one press, with no question.** Lea books a fortnight for Flo, and then withdraws her invitation, which is how a mistyped address is put right. The booking is gone for good, though cancelling it on Leave would have asked first.

### What I tried, and found right
- Double clicks on a rating, "Pair them", "Remove", "Bring back" and "Invite". Each acts once, even where another row moves under the pointer.
- Ratings and ticks with delayed requests, while offline, and just before signing out. Two leads editing one duty or the calendar. Retiring a duty that's being edited, and removing or starting a pairing whose learner has just changed their answer.
- Trials of absences with slow replies, and with unknown or repeated ids in the address. An open Outlook as pairings and leave change, and in a scene, Cover and Outlook over midnight.
- A lead demoted or disabled with a screen open, and a member then signing in on that browser. Two admins demoting each other at once, a changed password, used and replaced links, and a restart with a disabled admin's ADMIN_EMAIL.
- A stand-in mail relay on loopback that refuses, defers or hangs, and a kill while it hangs. Good mail still goes, and deferred mail goes after five minutes.
- A second server on the same data, and a journal that's emptied or has a damaged byte, are each refused. With one that's cut in half, the server starts from the first half, and says so in its log.
- Every signed-in screen at seven widths from 320 to 1280 pixels, with long names and addresses. Searching and sorting the duties, and searching the time zones.

I didn't try a real phone, another browser or a relay with TLS. I couldn't try a backup, since this copy of Stet can't make out/backup.
