# Notes

## Open questions
None.

## Rules that must always hold
Sharing
- A tip goes only to people who cleaned that room during that stay.
- Everyone who did shares in it. Each cleaning counts once, and the checkout cleaning twice. Two people who clean a room on one day each count in full.
- A tip's shares add up to it exactly, and none is a whole cent away from its exact part.
- A checkout cleaning belongs to the guest who left, even if another arrives that day. A cleaning on arrival day isn't the arriving guest's.
- A cleaning after checkout day doesn't count, unless a supervisor moves the checkout.
- No two stays in a room share a night.
- Nobody records a cleaning or a tip for a day that hasn't come.
- A tick or a tip is saved only for the day and person last picked.

Settling
- In each week, what's handed in equals what's received.
- Each person's figure is their shares less what they found, and is the same on their statement, on the supervisor's sheet and in a closed week's cash.
- A tip is settled in one week only, and closing a week settles every tip that counts in it.
- Once a tip is settled, it, its stay and that stay's cleanings can't change, unless the week is reopened.
- For each person and week, what has changed hands plus what's left is exactly what's due, however often the week is reopened.
- Cash that has changed hands is never forgotten, except by an undo that its person is told of.
- Cash is ticked off or undone only in a closed week. A reopened week in which cash has changed hands is closed again before any later one.
- No one cleaner can record, take back or remove so much that a week can't be seen or closed.

Importing
- An import does exactly what its preview showed, or nothing at all. A preview saves nothing.
- The order of a list's lines makes no difference, and importing it a second time changes nothing.
- An undo of an import does exactly what it showed, or nothing at all.
- Undoing straight after an import leaves every stay and share as it was before it.
- Neither an import nor its undo ever changes a settled tip, its stay or a closed week's figures. They add no room, and add or remove no cleaning or tip.
- Nothing in a list's other columns is ever saved or logged, on the server or on the device. Some of it can be *sent*, if a stray separator or quotation mark has moved it into the room's column.

Who may see and do what
- Someone who isn't signed in sees nothing, and nobody gets an account without an invitation.
- An invitation never makes one person's cleanings, tips or cash another's.
- Nobody joins by an invitation once its sender has lost the right to send it, unless it was sent before the app kept senders.
- A **cleaner** records their own cleanings and tips, and can't alter anyone else's. They see the rooms, which of them have a guest, and who cleaned each. They see only the tips that they found or share in, with everyone's shares of those, and only their own balance.
- A **supervisor** can do what a cleaner does, sees everything, and may correct anyone's cleanings and tips. Only they see late ticks, take-backs and removed tips, keep the rooms and the stays, preview and import lists, see and undo the last import, close and reopen weeks, mark cash as handed over, and invite cleaners.
- Nobody's cleanings or tips are changed by someone else without a note to them, which says what was changed and by whom, and can't be erased. That doesn't cover their shares, which change with no note when a stay is changed or another's tip is removed.
- An **admin** is a supervisor who also gives roles, and sets the hotel's name, currency and time zone.

## Other rules
- A week runs from Monday to Sunday, and a day ends at midnight in the hotel's time zone.
- From picking another day, week or person until it's shown, the screen's rooms and tips are grayed and can't be changed, and nor can Settle up's cash or closing. A link or the browser's Back counts as a pick. **Go back** returns to what's shown, even with no signal.
- Picking today follows the hotel's day past midnight.
- Whoever finds a tip keeps the cash until the week is closed.
- A tip belongs to the stay that a cleaning on that day would, so one left mid-stay is shared over the whole stay too.
- A tip counts in the week of its stay's checkout. If that week is closed, it counts in the first open one.
- A tip with no stay, or whose stay has no cleanings, waits and counts for nobody.
- Spare cents go to those who lost most by rounding down. In a tie, they go to whoever cleaned last during the stay, and if that was on the same day, to whoever was invited first.
- A tip is from 0.01 to 9,999.99, and is typed with a point or a comma before any cents, and no mark for thousands. Until it's settled, its finder can remove it and record it again.
- A tip that its finder removes counts in nobody's figures. The sheet lists it in the week that it was counting in, even once that's closed. If it was waiting, that's the week in which it was removed. No other sheet leads there, and a week that's left with no tip needn't be closed first.
- A tip that a supervisor removes for someone else leaves its finder a note. It isn't listed on the sheet, and doesn't count toward their limit.
- An unsettled tip with the room, day and amount of another, settled or not, is pointed out as recorded twice, but not while it waits. It still counts unless it's removed.
- A cleaner can't record a tip while they have 1,000 that are unsettled, counting those that they removed from a week that's still open. Nor can they tick a day that's more than 730 days ago. A supervisor can do either for them.
- A stay lasts from 1 to 366 nights. Guests' names aren't kept.
- A week can be closed once its Sunday is over, and after any earlier week that has tips. Only the latest closed week can be reopened, and its cash stays ticked off.
- Ticking off covers exactly what's left, which may go either way, and reminders of other weeks go by what's left. Someone who was paid and no longer has a share stays on the sheet, and hands it back.
- Undoing cash takes back that person's latest handover for the week. They get a note of how much and by whom, even if they undid it themselves.
- Ticking off takes one tap, but undoing asks first, with the person and the amount. Declining changes nothing and leaves no note. If that person's cash for the week changes meanwhile, nothing is undone and the supervisor is told, even if it was ticked off or undone and then put back.
- A tick or a take-back is *late* if people make it for themselves after its day is over. Ticks that were saved before the app kept track count as on time.
- A tick that's put back no longer counts as taken back late, whether its cleaner or a supervisor puts it back.
- A tip's sheet points out each late tick that stands in its stay. Each week's sheet says how many ticks for its days each person took back late and hasn't put back, with or without a tip. Both stay once the week is closed, and neither changes a share or stops a closing.
- A tick that its cleaner takes back from a stay with a tip is listed on that tip's sheet, even once the week is closed.
- Once a stay's checkout week is closed, only a supervisor can change its cleanings, and only if it has no settled tip.
- The currency can't change while any tip or handover is recorded. The sheet lists a removed tip in the currency that it had, but a note gives its amount in the hotel's present one.
- A room's name is kept in capitals, and one that reads like a room that's there already adds nothing.
- A room can't be removed, nor an invitation withdrawn, while something is recorded for it. That includes a handover, but not a removed tip.
- Nobody can be invited under a name that differs from someone else's only in capitals, spacing or invisible marks. The admins that ADMIN_EMAIL adds are called Admin, Admin 2 and so on.
- An address that's been invited can't be invited under another name until that's withdrawn, even if its link has expired or its person is disabled. The refusal says whose it is, and changes nothing. A name that reads like theirs sends them a new link, and becomes its spelling.
- Nobody's address can be changed, and a disabled person's name stays taken.
- Someone who is disabled keeps their shares, and stays on the week's sheet.
- Disabling someone also disables each person who hasn't joined and whose latest invitation they sent. Demoting someone does that to those whom they could no longer invite, going by the role that each has by then. The People screen names those who weren't disabled already.
- Those people keep their records. Enabling the sender doesn't enable them, and once they're enabled they need a new invitation. People who have joined are untouched, and so are invitations from before the app kept senders. Giving an invited person a higher role doesn't end their invitation.

Reading a list of stays
- A list has a line of headings and up to 5,000 more, not counting blank ones. A longer one, or one that can't be split into cells, is refused whole. Its first line is taken for headings, even if it's a stay.
- Its separator is a tab if that gives at least three headings, and otherwise whichever of semicolon and comma gives more. A line whose cells are all empty is blank, and a cell that's left off a line's end is empty.
- Lines are numbered as a spreadsheet's rows are, but with the headings as line 1. So a blank line has a number, and a line break inside quotes doesn't.
- The preview warns, above its stays, of each line that has a line break anywhere inside quotation marks, even the headings or a line that's blank or skipped. That skips nothing, stops no import and sends nothing. A blank line before the headings has no number, and no warning.
- A file is read as UTF-8, as UTF-16 if it begins with that mark, and otherwise as Latin-1.
- The last import's columns are picked for a list that has their headings, and otherwise those headed room, arrival, departure and status, in any capitals. A status column stays unpicked only if the last import had one and left it out.
- A date is written 2027-03-01, or with slashes or points and a four-digit year last, and a time after it is ignored. A list with the second kind isn't previewed until day first or month first is picked. The last import's pick is offered.
- A room is matched however it reads.

What a line of a list does
- A stay that's listed more than once counts once. One with exactly a saved stay's room and dates is *unchanged*, settled or not. Any other is *new*, and *replaces* every saved stay in that room with which it shares a night.
- A line whose status is cancelled, canceled, no show or no-show, in any capitals, isn't a stay. It *removes* the saved stay with exactly its room and dates, unless another line lists that as a stay, even a line that's skipped for sharing a night. Any other status, such as CXL, is a stay's.
- A stay that one line cancels and another replaces is counted once, as removed.
- A line is *skipped* if it has anything in a cell beyond the headings, of which a blank one is still one. Its cells may have moved, so none of them is read or sent, and it gets in no other line's way. If only empty cells are pushed beyond the headings, it's read as it stands.
- A line is also skipped if its room is unknown, a date can't be read or it isn't 1 to 366 nights. That goes for a cancelled line too, and such a line gets in no other's way.
- Two lines that are different stays and share a night in one room are both skipped, even if one of them is saved already or would replace a settled stay. So is a line that would replace or remove a settled stay. Each copy of a skipped line is listed.
- All other stays are left alone, and unsettled tips follow the new stays.
- A preview lists a tip if anyone's share of it or its week would change, or it would start or stop waiting. Only a change to what the preview shows stops its import, unless it's so large that other saves make it run out of time. A list that changes no stay has nothing to confirm.

Undoing an import
- Only the last import that changed a stay can be undone: by any supervisor, however long ago it was, and once. The Stays screen says who made it, and when in the hotel's time zone. One from before undoing was added can't be.
- An undo takes away the stays that the import added, and brings back those that it replaced or removed. Unsettled tips follow, and the remembered picks stay.
- A stay that it added is left if it has since been changed by hand, even if it was changed back, or if it was removed and entered again. Saving it as it is doesn't change it.
- A stay that it added is kept while it's settled. One that it replaced or removed doesn't come back if it would share a night with a stay that isn't going, or if its room has been removed. The preview lists each of these with its reason, but not one that has been entered again by hand.
- An undo that meets such a stay does the rest, and is used up. What's left has to be put right by hand, and may be a room with neither stay.
- The preview lists tips as an import's does. Only a change to what it shows, which includes whose import it is and when, stops the undo, with the same exception for a very large one. One that changes no stay has nothing to confirm.
