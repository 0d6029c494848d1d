# Reviews

## 2027-01-09, of commit 7458652
I found three small bugs. None loses data, gets a share or anyone's cash wrong, or shows a cleaner a tip that isn't theirs.

Below, Sam is a supervisor, and Ana, Bo and Cy are cleaners. "101, 1 to 4" is a stay in that room from the 1st to the 4th, and the 1st is a Monday.

### Bugs, worst first
**1. Part of a guest's name is sent to the server.**
- Input: Sam pastes this list, keeps the offered picks, and presses Preview. It has the columns of README.md's sample, a comma with no quotes, and an empty status.

      Guest,Room,Arrival,Departure,Status
      Smith, Jane,101,2026-11-30,2026-12-03,

- Right answer: nothing of the name leaves the browser. README.md says that the columns that you don't pick are never sent, and the dialog says "Only the columns that you pick leave this device."
- What it did: Chromium's request had `"room":"Jane"`, and the line was skipped as an unknown room. I didn't find the name in the server's data or its log, even after an import.

**2. One tick stops the largest import, or its undo.**
- Input: in a hotel of 200 rooms, Sam previews and confirms 5,000 stays of 366 nights. Three seconds later, Ana ticks a room. There are no tips, so the preview is the same afterwards.
- Right answer: the stays are imported. NOTES.md says that only a change to what the preview shows stops an import or an undo. README.md says of this very list that other saves wait for it.
- What it did: Ana's tick waited 8 seconds and was saved. After 18 seconds the import got 503, "A service that this site needs isn't available", and saved nothing. In Chromium, with a tick every 5 seconds, all of the page's tries failed. An undo that would bring those stays back failed in the same way. With nobody ticking, the import goes through, and 5,000 stays of 90 nights go through even with ticks. So a real list is unlikely to meet this.

**3. A tip that's recorded twice isn't pointed out as such while it waits.**
- Input: room 103 has no stay. Bo and Cy each record 20.00 there on the 17th, and Sam opens that week's sheet.
- Right answer: it's pointed out as recorded twice. NOTES.md says so of any "unsettled tip with the room, day and amount of another".
- What it did: "Worth a look" had one line for the two, saying that no stay covers that day, with a link to Bo's day alone. With a stay and no cleanings it was much the same. It was pointed out once the stay had a cleaning, so before any cash depended on it. The plain model in src/diary.tests leaves out waiting tips too.

### For the owner to decide
Each of these follows the rules as they're written, and could still hurt someone.

1. **A cancelled booking can replace a real stay.** Under the headings `Room,Arrival,Departure,Guest,Status,Notes`, the line `101,2026-11-30,2026-12-03,Smith, Jane,Cancelled,` has only an empty cell beyond the headings. So it isn't skipped, and its status is read as "Jane". The preview showed it as a new stay that replaces a saved one. Lines with the status "Cancelled by guest", "NoShow", "NO_SHOW" or "CXL" are stays too. Should the preview list the statuses that it takes for stays?
2. **Two stray quotation marks swallow lines without a word.** I pasted four rows with tabs, of which the middle two had a ditto mark (`"`) for the guest. The preview had three new stays and no skipped line, and room 102's was missing. A note that began `"VIP`, and one three lines later that ended `55"`, left one stay of four. Should a cell with a line break in it be pointed out?
3. **A supervisor can take away a share, and its cleaner isn't told.** Ana had 10.00 of a 30.00 tip until Sam entered the stay again as beginning a day later. She then had nothing, with no note, and the sheet pointed out nothing. When Sam removed a 90.00 tip that Bo had found, Bo got a note, but neither Ana, who shared in it, nor the sheet did. Supervisors can clean and share in tips themselves. Should these be on the sheet?
4. **A cleaner can see a tip, or take most of it, by ticking.** Cy ticked a day of a stay, saw its 90.00 tip and everyone's shares, and took the tick back. The sheet did list that. In another room Ana found 30.00 and hadn't yet ticked the checkout. Cy ticked it that day and got 20.00, and the sheet pointed out nothing. README.md gives this limit.
5. **An undo can leave a room with neither stay** (NOTES.md's first question). An import replaced 103, 1 to 6 with 1 to 3, and Sam added 5 to 7 by hand. The undo took away 1 to 3 and couldn't bring back 1 to 6, so a 30.00 tip went back to waiting, and the undo was used up. The preview did say so. A stay that's changed and changed back (the second question) also stays, and keeps the one that it replaced from coming back.
6. **A guest who extends after their week is closed has their checkout tip wait.** 104, 5 to 7 had a settled mid-stay tip, so the line 104, 5 to 9 was skipped, with its reason. The 20.00 found on the 9th waited. Putting that right takes a reopening.
7. **A guest who changes rooms keeps both stays,** unless the list cancels the old one. The preview gave no hint of it. README.md gives this limit.
8. **Ticks that are made with no signal are dropped.** After two minutes offline, the page said so for each room, and didn't send them when the signal came back. If they're made again the next day, they count as late.

### What I tried that held
I used the built server, Chromium, and scenes that aren't committed.
- 1,500 random steps of ticks, tips, imports, undos, closings, reopenings and cash, with 27 kills of the server. Shares and figures matched my own arithmetic, and each cleaner got just their own tips. Each import did what it showed, and each of 159 undos straight after one restored every stay and share.
- Strangers and cleaners calling supervisors' routes, demoted and disabled people's sessions, inviting an address that's taken, and ADMIN_EMAIL set to a cleaner's address.
- Two supervisors ticking off the same cash or undoing the same import at once, and two admins demoting each other. Just one succeeded each time.
- A lost reply and a restart while recording a tip, a slow tap followed by a second, and a page left open overnight.
- Dates at both ends of the calendar, odd amounts, mixed line endings, repeated headings, and choosing a file again after it had changed.
- 5,000 stays with 5,000 tips: the page previewed, imported and undid them in under half a second each. With 73,200 late ticks by one cleaner, the server gave the sheet in 0.6 seconds and closed the week.
- A second server on the same data waits. With its data file cut in half, the server starts with the half that's left, and says so only in its log, as Stet's store does.

### What's called proved
I made three slips in a copy, and `stet prove` still proved every claim. README.md now says that these jobs are only tested.
- The checksum ignored the preview, so a preview that was out of date could be confirmed.
- An import that only removes stays counted as changing none, so Undo would have gone to the import before it.
- A cleaner's unsettled tips weren't counted toward their limit.

## 2027-01-09, a second review, of commit d8c990c
The code is as it was for the review above, so its three bugs are still open. I looked where it didn't: invitations, taps on a phone, upgrades, mail and years of data. I found two more bugs. The first can give one person's share to another.

### Bugs, worst first
**1. Inviting a second person at the same address gives them the first one's cleanings and shares, even in a closed week.**
- Input: Sam invites Di at her agency's address, office@agency.example. She hasn't accepted yet, so Sam ticks her rooms for her. In 101, 1 to 4, Di has the 2nd, and Bo has the 4th and records 30.00. Sam closes the week, and the sheet says that Di is to receive 10.00. On the People screen he then invites Ed, from the same agency, at the same address.
- Right answer: the 10.00 stays Di's, and Sam is told that the address is already hers. SPEC.md says that a tip goes only to people who cleaned that room during that stay, and NOTES.md that a settled tip and its stay's cleanings can't change.
- What it did: it took the invitation with no warning, and Di vanished from People. The closed sheet said that Ed is to receive 10.00, and Bo's statement said that Ed cleaned on the 2nd. No note was left. Ed then followed his link, and had the tip and the 10.00 as his own. The totals still added up, so nothing looked wrong.

**2. A note of a removed tip changes its currency.**
- Input: Ana records €20.00, which is the hotel's only tip, and Sam removes it. The admin then sets the currency to Indian rupee.
- Right answer: Ana's note still says €20.00. NOTES.md says that a removed tip is listed in the currency that it had, and that a note says what was changed.
- What it did: "Sam removed €20.00 found in room 101" became "Sam removed ₹20.00 found in room 101". No cash depends on it, and it can happen only while no tip or handover is left.

### For the owner to decide
Each of these follows the rules as they're written, and could still hurt someone.

1. **A second tap on "Mark as paid" or "Mark as handed in" undoes it.** Undo takes that button's place, and asks nothing. On a phone, a second tap half a second after the first undid Bo's handover, so the sheet asked for his 10.00 again. So did one tap that came 0.7 seconds after a colleague's ticking off had reached the screen. Quicker taps and a double click were ignored. Should Undo ask first?
2. **On a slow signal, a tap goes to the day or the person that's being left.** With replies taking 2 seconds, Cy tapped Friday and then room 103. That took back his tick for today, Saturday, and the screen then moved on to Friday with no message. Likewise Sam picked Bo and tapped a room, and the tick was Ana's. Until the reply comes, the screen does still show the old day or person, under a thin progress bar.
3. **Removing a week's only tip takes that week off the supervisor's path.** Bo's 90.00, which Ana shared in, was the only tip in a week that hadn't been closed. Later sheets said to close that week first. Once Bo removed it they no longer did, and the next week was closed without it. The removal is listed only on the skipped week's sheet, and Ana got no note. Should the next sheet list it too?
4. **A tip that's recorded for the wrong room isn't pointed out to the supervisor.** Bo did the checkout in 101, and picked 102 for its 30.00. Cy, who had cleaned 102, got all of it, and the sheet had no doubt about it. Should it point out a tip whose finder didn't tick that room that day?
5. **A mistyped address can't be put right once work is recorded under it.** The invitation can't be withdrawn or sent to another address, and its name stays taken even when it's disabled. The person has to be invited under a second name, and can't see their earlier shares. Whoever has the mistyped address can, unless it's disabled.
6. **An admin who is disabled can get back in by an invitation that they sent earlier.** One invited a second address as an admin, and was then disabled. The link still worked, and gave a working admin. People does list that invitation. Should it end with its sender's account?
7. **A list with no headings loses its first stay.** I pasted three rows without their headings, and picked the columns. The preview had two new stays and no skipped line. Should a heading that reads as a date be pointed out?
8. **An invitation that can't be delivered looks like any other.** The relay refused an unknown address for good, and only the server's log said so. People went on listing it as invited.

### What I tried that held
I used the built server and Chromium, with scripts that aren't committed.
- Upgrading data from four earlier releases, singly and one after another. Shares, notes, ticked-off cash and remembered picks were kept, and a week could then be reopened and closed. Going back to either of the last two releases worked, and the two before them refused to start and harmed nothing.
- Nearly two years of a 120-room hotel, with 18,831 stays, 75,188 ticks and 6,249 tips. Every figure in its 101 weeks matched my own arithmetic. With no week closed, a statement took under 0.1 seconds. A restart took 0.2.
- Mail through a relay on this machine: one that's down while the server is killed, a refused address among good ones, and links that were replaced. A supervisor can't take over an invitation to a higher role.
- A cleaner's open page hears nothing when a hidden tip is recorded. A demoted or disabled person's open screen is cleared. On a shared phone, another tab and the Back button show nothing of whoever signed out.
- Recording a tip and then leaving the screen while offline, or reloading: it was saved once, for the right day. Figures that change while "Close this week?" is open stop the closing. Two supervisors editing one stay are warned.
- Today's date in all 519 time zones, browsers in five other languages and zones, a long name on a phone, ten tabs at once, and a 5.8 MB list with 63 columns.

I couldn't try a backup, since `stet deploy docker` needs a tool that this machine lacks.
