# Reviews

## 2027-01-07, at a5fe2dd

### Bugs
**1. A unit with very many recovered incidents can't be marked as unplugged, and its storm can't be closed.**
- **Input:** A tree has a tolerance of 100 ns, a rule of 1 of 1 and a `storm_seconds` of 60. Send 300 uploads, each with unit a's next 10,000 frames, which alternate between 500 ns and 0. All are taken, and leave 1,500,000 `recovered` incidents in one storm. Then send `POST /trees/1/unplug` with `{"unit":"a"}`. That's a lot, but it's one unit that flapped for 45 minutes, and NOTES.md puts no limit on incidents.
- **Right answer:** 200, with the unit marked and its incidents closed. README.md and the ticket make no exception for size, and this is the very unit that staff would unplug.
- **What it did:** 503 "it can't be done now" after 30 s, three times out of three, on an otherwise idle server. The unit stayed unmarked and nothing was closed, so trying again gets no further. Each time, another unit's upload to that tree waited 29 s. `POST /storms/1/close` failed in the same way, which leaves closing them one by one. No data was lost.
- I didn't find the size at which this starts. The last ticket's author measured 5 s for 200,000.

### For the owner to decide
Each of these follows README.md or NOTES.md, but could hurt. The rule is 2 of 3, and a bad frame is 900 ns against a tolerance of 100.
1. **A jamming unit can still be shown as unplugged.** Upload bad 1001 to 1005, and mark the unit. Its numbering starts again with no higher `boot`, and it sends bad 1 to 49. All are `ignored`, so its open incident stays `unplugged`, which README.md's list of work leaves out.
2. **Uploads that arrive out of order can hide a rogue.** Good 10 to 12 and then bad 1 to 9 gives `added` 9, and no incident.
3. **One wrongly high number hides trips even if N is below M.** After a good frame 10^12, one upload of bad 1 to 49 and good 50 and 51 opens nothing, since only its last frames are judged. If the high frame is bad, an open incident doesn't recover, even after 98 good frames.
4. **An incident can close with no clean run.** Bad 1 and 2 and good 10, 1000 and 100000 are a recovery. A bad 500 that comes after the close changes nothing. And once the tolerance is raised to 1000, sending three old bad frames again recovers a unit that has sent nothing new.
5. **Some of a list can miss a mail for good.** If the relay takes one address and answers 452 for another, the mail is `partly_sent`, and the API doesn't say who missed it. If the relay hangs up at the last line, the mail stays `unconfirmed`, and isn't tried again.
6. **One flapping unit delays other trees' mail.** Without storms, one upload opened 2,000 incidents. With a relay that takes 0.25 s a mail, another tree's mail then waited 37 s.
7. **An upload that's sent again after an operator's forgetting opens a second incident** for the same frames, even with the same `boot`.

### What was tried, and found right
All of it was on the built program and Postgres.
- 1,000 random histories of 40 steps, against a model written for this review: late and repeated frames, offsets at the tolerance, new rules, boots, forgetting, closes and marks. Receipts, incidents, worst frames and suspects all agreed.
- 38 odd unit names, through uploads, filters, paging, marks and mails. Also NUL bytes, bad queries and patches, and the longest note. The frames of `..;` and `a\..\b` can't be shown, like those of the names that NOTES.md lists.
- 39 mixes of a relay's answers, with refusals, junk, hang-ups and 100 slow recipients. The server was also killed and stopped, before and after a mail's last line. No mail went twice.
- Strangers, staff and collectors on routes that aren't theirs. A key after its maker's new password and removal, and its revocation under load. A restart after the first admin's removal.
- On two servers: 399 marks that raced an upload, a storm's timing, and 60 rings of two to four admins who removed each other.
- 16 ports uploading at once, each with 128 units and an M of 1,000, took at most 1.4 s an upload. With bug 1's incidents, lists of them took at most 1 s, showing the storm took 8 s, and all of its mails went.
