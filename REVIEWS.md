# Reviews

## 8 January 2027, at d575354
Four bugs, all small. I found no lost data, leak, panic or wrong count from the server.

The cases use the ticket's team: Lea is a lead, only Ann can do Payroll, which needs 1, and Ann, Bo and Di can do Invoices, which needs 2. They ran on the built server, with Chromium in US English, on Friday 8 January 2027.

### Bugs, worst first
1. **A warning that arrives during a press on "Book" or "Save" stops it.**
   - Input: replies take 600 ms. Ann fills in 15 to 26 March 2027, and 540 ms after her last key, clicks the middle of "Book", holding the mouse button for 100 ms.
   - Right: it's booked. NOTES.md says "A warning never stops a booking or a change". The same press does book for Cy, who gets no warning.
   - Seen: the warning appears, the button moves 57 pixels down, and nothing is booked. The form stays open, and doesn't say that the press was lost. It's the same with replies of 300 ms and a press at 240 ms, and with "Save" after changing the last day to 17 March. Presses at 200 ms and 900 ms book.
2. **The form for new leave warns, with a misleading count, about dates that it refuses.**
   - Input: Ann types 03/15/27 as the first day, which the field takes as the year 0027, and 03/26/2027 as the last.
   - Right: no warning. NOTES.md says that if "the dates would be refused, it shows nothing". The form for changing leave shows none for the same typing.
   - Seen: "Payroll: 56 working days", for a fortnight that has 10. "Book" is refused with "Enter the year in full.", and the warning stays beside that.
3. **A name can show nothing, or look just like a teammate's.**
   - Input: Cy renames themselves to the one character U+2800, the blank Braille pattern. Di renames herself to "Ann" followed by U+2800. Lea adds duties called U+2800, and "Payroll" followed by U+2800.
   - Right: all four are refused. NOTES.md refuses a name "that shows nothing", and says that names which differ only in spacing or invisible characters are the same. U+3164 and "Ann" with U+200B are refused.
   - Seen: all four are saved. Cover shows a person and a weak spot with no name, and two people called Ann. It takes someone who sets out to do it.
4. **On a phone, the form for changing leave scrolls sideways if its person has a very long word in their name.**
   - Input: Cy's name is 100 Ws, which is allowed. At 390 pixels wide, they press "Change".
   - Right: NOTES.md says that at that width "nothing on Leave or Outlook scrolls sideways but the timeline".
   - Seen: the heading is cut off, and the dialog scrolls, with 1,601 pixels of content in 354. Both buttons are still in view, and a word of 28 ordinary letters fits.

### For the owner to decide
These follow README.md and NOTES.md, but could hurt someone.
- **A member can get no warning for leave that makes a gap.** With Ann's 15 to 26 March booked, Di fills in 18 to 30 March and sees nothing. She books, and Invoices is short on 7 days. The ticket says to count as Outlook does, and this is the open question in NOTES.md. The line that says others' leave isn't counted only comes with a warning, so Di isn't told that either.
- **A handover at the end of Outlook can go to someone who will be away.** Outlook's last day is 8 July. Ann books 8 to 23 July, and Bo 9 to 23 July. Payroll's gap is given as just 8 July, and Bo is suggested to learn it, though he's on leave for 11 of Ann's 12 working days.
- **Inviting a pending address again under another name hands over its leave.** Lea invites Ed, books leave for him, and then invites the same address as Flo. With no warning, Ed is gone and Flo has his booking.
- **A look-alike letter lets one member pass for another.** Bo can rename himself "Ann" with a Cyrillic A.

### What I tried, and found right
- A visitor and a member on the leads' queries, screens and download, and on someone else's leave and warning. A lead inviting a pending admin's address again.
- A booking sent twice, also after a restart and by another person. Twenty overlapping bookings at once. A killed server, and ADMIN_EMAIL set to a member's or an invitee's address.
- Leave that ends yesterday, today, and 730 and 731 days ahead, years 0 and 9999, and every listed time zone. In scenes, a form that's open over midnight, and an invitation that's 100 days old.
- With a form open: a reload, going offline, the session ending, someone else changing that booking, and its person being renamed, disabled and enabled.
- 51 people, 100 duties and 490 bookings. Outlook's 1,499 gaps came in 0.06 s, and the page scrolls to the last of them and prints them all. Searching Leave, and names with formulas, quotes and line breaks in the CSV file.

I didn't try a real phone, another browser, a real mail relay or a backup.
