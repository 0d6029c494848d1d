# Notes

## Open questions
None.

## Rules that must always hold
Sharing
- A tip is shared among everyone who cleaned that room during that stay, and nobody else. Each person's cleaning counts once, and the checkout cleaning twice, even if two people did it. The shares add up exactly, and none is a whole cent away from its exact part.
- No two stays in a room share a night. A stay's cleanings run from the day after arrival through checkout day, so a checkout cleaning is the departing guest's even if another arrives that day.
- Nobody records a cleaning or a tip for a day that hasn't come, and each is saved only for the day and person last picked.

Settling
- In each week, what's handed in equals what's received. Each person's figure is their shares less what they found, and is the same on their statement, on the supervisor's sheet and in a closed week's cash.
- Closing a week settles every tip that counts in it, and a tip is settled in one week only. It, its stay and that stay's cleanings then can't change, unless the week is reopened.
- For each person and week, what has changed hands plus what's left is exactly what's due, however often the week is reopened. Cash that has changed hands is never forgotten, except by an undo that its person is told of.
- Cash is ticked off or undone only in a closed week. A reopened week in which cash has changed hands is closed again before any later one.
- No one cleaner can record, take back or remove so much that a week can't be seen or closed.

Importing
- An import or its undo does exactly what its preview showed, or nothing at all, and a preview saves nothing. Neither changes a settled tip, its stay or a closed week's figures, adds a room, or adds or removes a cleaning or a tip.
- The order of a list's lines makes no difference, and importing it a second time changes nothing. Undoing straight after an import leaves every stay and share as it was before it.
- Nothing in a list's other columns is ever saved or logged, on the server or on the device.

Who may see and do what
- Someone who isn't signed in sees nothing, and nobody gets an account without an invitation. An invitation never makes one person's cleanings, tips or cash another's. Nobody joins by one once its sender has lost the right to send it, unless it was sent before the app kept senders.
- A **cleaner** records their own cleanings and tips, and can't alter anyone else's. They see the rooms, which of them have a guest, and who cleaned each. They see only the tips that they found or share in, with everyone's shares of those, and only their own balance.
- A **supervisor** can do what a cleaner does, sees everything, and may correct anyone's cleanings and tips. Only they see late ticks, take-backs and removed tips, keep the rooms and the stays, preview and import lists, see and undo the last import, close and reopen weeks, mark cash as handed over, and invite cleaners. An **admin** is a supervisor who also gives roles, and sets the hotel's name, currency and time zone.
- Nobody's cleanings or tips are changed by someone else without a note to them, which says what was changed and by whom, and can't be erased.

## Other rules
Days and tips
- A week runs from Monday to Sunday, and a day ends at midnight in the hotel's time zone. A screen on which today is picked follows the hotel's day past midnight.
- From picking another day, week or person, even by a link or the browser's Back, until it's shown, the screen's rooms, tips, cash and closing are grayed and can't be changed. **Go back** returns to what's shown, even with no signal.
- A stay lasts from 1 to 366 nights. A tip belongs to the stay that a cleaning on that day would, so one left mid-stay is shared over the whole stay too.
- Spare cents go to those who lost most by rounding down. In a tie, they go to whoever cleaned last during the stay, and if that was on the same day, to whoever was invited first.
- A tip is from 0.01 to 9,999.99, and is typed with a point or a comma before any cents, and no mark for thousands. Its finder can remove it until it's settled.
- A supervisor can record for a cleaner who has reached the limit on tips, or on how far back they can tick.

Weeks and cash
- A week can be closed once its Sunday is over, and after any earlier week that has tips. Only the latest closed week can be reopened. Once a stay's checkout week is closed, only a supervisor can change its cleanings.
- What's left to tick off may go either way, and reminders of other weeks go by it. Someone who was paid and no longer has a share stays on the sheet, and hands it back.
- Ticking off takes one tap, but undoing asks first, with the person and the amount. They get a note of how much and by whom, even if they undid it themselves. If their cash for the week changes during the question, even if it's changed back, nothing is undone and the supervisor is told.

What the sheet points out
- A tick or a take-back is *late* if people make it for themselves after its day is over, and ticks from before the app kept track count as on time. A tip's sheet lists each late tick that stands in its stay, and each tick that its cleaner took back once the stay had a tip. Each week's sheet says how many ticks for its days each person took back late, with or without a tip. All of these stay once the week is closed, but a take-back isn't shown while its tick is back, whoever put it back.
- A tip that its finder removes counts for nobody, and is listed in the week that it was counting in, even once that's closed. If it was waiting, that's the week in which it was removed. One that a supervisor removes for someone else isn't listed, and doesn't count toward their limit.
- An unsettled tip looks doubled if it has the room, day and amount of another, settled or not.

The hotel and its people
- The currency can't change while any tip or handover is recorded. The sheet lists a removed tip in the currency that it had, but a note gives its amount in the hotel's present one.
- A room can't be removed, nor an invitation withdrawn, while something is recorded for it. That includes a handover, but not a removed tip.
- Two names *read alike* if they differ only in capitals, spacing or invisible marks. A room's name is kept in capitals, and one that reads like a room that's there already adds nothing. Nobody can be invited under a name that reads like someone else's, even a disabled person's. The admins that ADMIN_EMAIL adds are called Admin, Admin 2 and so on.
- An invited address is held until its invitation is withdrawn, even if its link has expired or its person is disabled, and a refusal says whose it is. Inviting it under a name that reads like theirs sends a new link, and becomes the name's spelling. Nobody's address can be changed.
- Someone who is disabled keeps their records and shares, and stays on the week's sheet.
- When a sender is disabled or demoted, what counts is each person's latest invitation, and the role that they have by then. So giving an invited person a higher role doesn't by itself end their invitation. The People screen names those whom it has just disabled, and enabling the sender doesn't enable them.

Reading a list of stays
- A list that's too long, not counting blank lines, or that can't be split into cells, is refused whole. A file is read as UTF-8, as UTF-16 if it begins with that mark, and otherwise as Latin-1.
- Its separator is a tab if that gives at least three headings, and otherwise whichever of semicolon and comma gives more. A line whose cells are all empty is blank, and a cell that's left off a line's end is empty.
- Lines are numbered as a spreadsheet's rows are, but with the headings as line 1. So a blank line after them has a number, and a line break inside quotes doesn't. The warning of such a break comes above the stays, and covers every numbered line, even the headings or one that's blank or skipped.
- The last import's columns are picked for a list that has their headings, and otherwise those headed room, arrival, departure and status, in any capitals. A status column stays unpicked only if the last import had one and left it out.
- A date is written 2027-03-01, or with slashes or points and a four-digit year last, and a time after it is ignored. A list with the second kind isn't previewed until day first or month first is picked, and the last import's pick is offered. A room is matched by how its name reads.

What an import and its undo do
- A stay that's listed more than once counts once. One with exactly a saved stay's room and dates is *unchanged*, settled or not. Any other is *new*, and *replaces* every saved stay in that room with which it shares a night.
- A line with a status that cancels, in any capitals, *removes* the saved stay with exactly its room and dates, unless another line lists that as a stay, even a line that's skipped for sharing a night. A stay that one line cancels and another replaces is counted once, as removed.
- A line is *skipped*, and gets in no other's way, if its room is unknown, a date can't be read or it isn't 1 to 366 nights, even if it's cancelled. So is one with anything in a cell beyond the headings, of which a blank one is still one, and none of its cells is read or sent.
- Two lines that are different stays and share a night in one room are both skipped, even if one of them is saved already or would replace a settled stay. So is a line that would replace or remove a settled stay. Each copy of a skipped line is listed.
- Either preview lists a tip if anyone's share of it or its week would change, or it would start or stop waiting. Only a change to what it shows stops it from being confirmed, and for an undo that includes whose import it is and when. One that changes no stay has nothing to confirm.
- The last import can be undone however long ago it was, unless it's from before undoing was added. The Stays screen gives its time in the hotel's time zone.
- An undo leaves a stay that was changed by hand and changed back, or removed and entered again, but saving one as it is doesn't change it. A stay that has been entered again by hand isn't listed as one that can't come back. An undo that can't do everything does the rest and is used up, which may leave a room with neither stay.
