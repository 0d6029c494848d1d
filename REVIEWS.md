# Reviews

## 2027-01-09, of commit 7458652
I found three small bugs. None loses data, gets a share or anyone's cash wrong, or shows a cleaner a tip that isn't theirs.

Below, Sam is a supervisor, and Ana, Bo and Cy are cleaners. "101, 1 to 4" is a stay in that room from the 1st to the 4th, and the 1st is a Monday.

### Bugs, worst first
**1. Part of a guest's name is sent to the server.**
- Input: Sam pastes this list, keeps the offered picks, and presses Preview. It has the columns of README.md's sample, a comma with no quotes, and an empty status.

      Guest,Room,Arrival,Departure,Status
      Smith, Jane,101,2026-11-30,2026-12-03,

- Right answer: nothing of the name leaves the browser. README.md says that the columns that you don't pick are never sent, and the dialog says "Only the columns that you pick leave this device."
- What it did: Chromium's request had `"room":"Jane"`, and the line was skipped as an unknown room. I didn't find the name in the server's data or its log, even after an import.

**2. One tick stops the largest import, or its undo.**
- Input: in a hotel of 200 rooms, Sam previews and confirms 5,000 stays of 366 nights. Three seconds later, Ana ticks a room. There are no tips, so the preview is the same afterwards.
- Right answer: the stays are imported. NOTES.md says that only a change to what the preview shows stops an import or an undo. README.md says of this very list that other saves wait for it.
- What it did: Ana's tick waited 8 seconds and was saved. After 18 seconds the import got 503, "A service that this site needs isn't available", and saved nothing. In Chromium, with a tick every 5 seconds, all of the page's tries failed. An undo that would bring those stays back failed in the same way. With nobody ticking, the import goes through, and 5,000 stays of 90 nights go through even with ticks. So a real list is unlikely to meet this.

**3. A tip that's recorded twice isn't pointed out as such while it waits.**
- Input: room 103 has no stay. Bo and Cy each record 20.00 there on the 17th, and Sam opens that week's sheet.
- Right answer: it's pointed out as recorded twice. NOTES.md says so of any "unsettled tip with the room, day and amount of another".
- What it did: "Worth a look" had one line for the two, saying that no stay covers that day, with a link to Bo's day alone. With a stay and no cleanings it was much the same. It was pointed out once the stay had a cleaning, so before any cash depended on it. The plain model in src/diary.tests leaves out waiting tips too.

### For the owner to decide
Each of these follows the rules as they're written, and could still hurt someone.

1. **A cancelled booking can replace a real stay.** Under the headings `Room,Arrival,Departure,Guest,Status,Notes`, the line `101,2026-11-30,2026-12-03,Smith, Jane,Cancelled,` has only an empty cell beyond the headings. So it isn't skipped, and its status is read as "Jane". The preview showed it as a new stay that replaces a saved one. Lines with the status "Cancelled by guest", "NoShow", "NO_SHOW" or "CXL" are stays too. Should the preview list the statuses that it takes for stays?
2. **Two stray quotation marks swallow lines without a word.** I pasted four rows with tabs, of which the middle two had a ditto mark (`"`) for the guest. The preview had three new stays and no skipped line, and room 102's was missing. A note that began `"VIP`, and one three lines later that ended `55"`, left one stay of four. Should a cell with a line break in it be pointed out?
3. **A supervisor can take away a share, and its cleaner isn't told.** Ana had 10.00 of a 30.00 tip until Sam entered the stay again as beginning a day later. She then had nothing, with no note, and the sheet pointed out nothing. When Sam removed a 90.00 tip that Bo had found, Bo got a note, but neither Ana, who shared in it, nor the sheet did. Supervisors can clean and share in tips themselves. Should these be on the sheet?
4. **A cleaner can see a tip, or take most of it, by ticking.** Cy ticked a day of a stay, saw its 90.00 tip and everyone's shares, and took the tick back. The sheet did list that. In another room Ana found 30.00 and hadn't yet ticked the checkout. Cy ticked it that day and got 20.00, and the sheet pointed out nothing. README.md gives this limit.
5. **An undo can leave a room with neither stay** (NOTES.md's first question). An import replaced 103, 1 to 6 with 1 to 3, and Sam added 5 to 7 by hand. The undo took away 1 to 3 and couldn't bring back 1 to 6, so a 30.00 tip went back to waiting, and the undo was used up. The preview did say so. A stay that's changed and changed back (the second question) also stays, and keeps the one that it replaced from coming back.
6. **A guest who extends after their week is closed has their checkout tip wait.** 104, 5 to 7 had a settled mid-stay tip, so the line 104, 5 to 9 was skipped, with its reason. The 20.00 found on the 9th waited. Putting that right takes a reopening.
7. **A guest who changes rooms keeps both stays,** unless the list cancels the old one. The preview gave no hint of it. README.md gives this limit.
8. **Ticks that are made with no signal are dropped.** After two minutes offline, the page said so for each room, and didn't send them when the signal came back. If they're made again the next day, they count as late.

### What I tried that held
I used the built server, Chromium, and scenes that aren't committed.
- 1,500 random steps of ticks, tips, imports, undos, closings, reopenings and cash, with 27 kills of the server. Shares and figures matched my own arithmetic, and each cleaner got just their own tips. Each import did what it showed, and each of 159 undos straight after one restored every stay and share.
- Strangers and cleaners calling supervisors' routes, demoted and disabled people's sessions, inviting an address that's taken, and ADMIN_EMAIL set to a cleaner's address.
- Two supervisors ticking off the same cash or undoing the same import at once, and two admins demoting each other. Just one succeeded each time.
- A lost reply and a restart while recording a tip, a slow tap followed by a second, and a page left open overnight.
- Dates at both ends of the calendar, odd amounts, mixed line endings, repeated headings, and choosing a file again after it had changed.
- 5,000 stays with 5,000 tips: the page previewed, imported and undid them in under half a second each. With 73,200 late ticks by one cleaner, the server gave the sheet in 0.6 seconds and closed the week.
- A second server on the same data waits. With its data file cut in half, the server starts with the half that's left, and says so only in its log, as Stet's store does.

### What's called proved
I made three slips in a copy, and `stet prove` still proved every claim. README.md now says that these jobs are only tested.
- The checksum ignored the preview, so a preview that was out of date could be confirmed.
- An import that only removes stays counted as changing none, so Undo would have gone to the import before it.
- A cleaner's unsettled tips weren't counted toward their limit.
