# Notes

## Open questions
The brief doesn't settle these. Each says what the app does today.

1. **Two people clean one room on one day.** Each record counts as a whole cleaning, so a pair on checkout day both count double. Should they split one cleaning instead?
2. **A room is first cleaned the day after its guest left.** That isn't during the stay, so it doesn't count: a tip found at checkout is shared without that cleaner, and one found the next day waits. The sheet points both out, and a supervisor can move the stay's checkout to that day. Should the first cleaning after a guest leaves be their checkout cleaning, whenever it's done?
3. **A cleaning on the day that a guest arrives** is taken to be before they came. It belongs to the guest who left that morning, or else to nobody.
4. **Cleaners are taken at their word.** Someone who ticks a room that they didn't clean shares in its tip, and so sees it. Their colleagues and the supervisor see the tick, and the supervisor is told if it's taken back once there's a tip. But someone can tick the days that nobody cleaned in every room, keep those that turn out to have a tip, and take back the rest, and the sheet then points out nothing. Should a supervisor have to confirm each day, or a tip be shown to its sharers only once its week is closed?
5. **A supervisor may correct anyone's cleanings and tips,** and the cleaner is told. The brief only says that cleaners may not.
6. **A finder can remove an unsettled tip without a trace,** even after colleagues have seen their shares of it. Should they and the supervisor be told?
7. **Undoing cash erases the receipt,** and its cleaner isn't told. To reopen a week, a supervisor has to undo all of its cash, so someone who was paid 10 and turns out to be due 15 is then told to receive 15. Should the app remember what was paid, and show the difference?
8. **A tip that's recorded again after its week is closed** counts a second time, in the next week. The sheet only points out lookalikes among the tips that it lists. Should it compare them with settled ones too?
9. **The limits on one cleaner,** of 1,000 unsettled tips and 730 days back, aren't in the brief. They keep one account from stopping the server. Are they right?

## Rules that must always hold
Sharing
- A tip goes only to people who cleaned that room during that stay.
- Everyone who did shares in it. Each cleaning counts once, and the checkout cleaning twice.
- A tip's shares add up to it exactly, and none is a whole cent away from its exact part.
- A checkout cleaning belongs to the guest who left, even if another arrives that day.
- No two stays in a room share a night.
- Nobody records a cleaning or a tip for a day that hasn't come.

Settling
- In each week, what's handed in equals what's received.
- Each person's figure is their shares less what they found, and is the same on their statement, on the supervisor's sheet and in a closed week's cash.
- A tip is settled in one week only, and closing a week settles every tip that counts in it.
- Once a tip is settled, it, its stay and that stay's cleanings can't change, unless the week is reopened.
- A week can't be reopened while any of its cash is marked as having changed hands.
- No one cleaner can record so much that a week can't be seen or closed.

Who may see and do what
- Someone who isn't signed in sees nothing, and nobody gets an account without an invitation.
- A **cleaner** records their own cleanings and tips, and can't alter anyone else's. They see the rooms, which of them have a guest, and who cleaned each. They see only the tips that they found or share in, with everyone's shares of those, and only their own balance.
- A **supervisor** can do what a cleaner does, and sees everything. Only they keep the rooms and the stays, close and reopen weeks, mark cash as handed over, and invite cleaners.
- Nobody's cleanings or tips are changed by someone else without a note to them, which says what was changed and by whom, and can't be erased.
- An **admin** is a supervisor who also gives roles, and sets the hotel's name, currency and time zone.

## Other rules
- A week runs from Monday to Sunday, and a day ends at midnight in the hotel's time zone.
- Whoever finds a tip keeps the cash until the week is closed.
- A tip belongs to the stay that a cleaning on that day would, so one left mid-stay is shared over the whole stay too.
- A tip counts in the week of its stay's checkout. If that week is closed, it counts in the first open one.
- A tip with no stay, or whose stay has no cleanings, waits and counts for nobody.
- Spare cents go to those who lost most by rounding down. In a tie, they go to whoever cleaned last during the stay, and if that was on the same day, to whoever was invited first.
- A tip is from 0.01 to 9,999.99, and is typed with a point or a comma before any cents, and no mark for thousands. Until it's settled, its finder can remove it and record it again.
- A cleaner can't record a tip while they have 1,000 that are unsettled, or tick a day that's more than 730 days ago. A supervisor can do either for them.
- A stay lasts from 1 to 366 nights. Guests' names aren't kept.
- A week can be closed once its Sunday is over, and after any earlier week that has tips. Only the latest closed week can be reopened.
- A tick that its cleaner takes back from a stay with a tip is listed on that tip's sheet, even once the week is closed.
- Once a stay's checkout week is closed, only a supervisor can change its cleanings, and only if it has no settled tip.
- The currency can't change while any tip is recorded.
- A room's name is kept in capitals, and one that reads like a room that's there already adds nothing.
- A room can't be removed, nor an invitation withdrawn, while something is recorded for it.
- Nobody can be invited under a name that differs from someone else's only in capitals, spacing or invisible marks. The admins that ADMIN_EMAIL adds are called Admin, Admin 2 and so on.
- Someone who is disabled keeps their shares, and stays on the week's sheet.
