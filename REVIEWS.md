# Reviews

## 2027-01-07, at a5fe2dd

### Bugs
**1. A unit with very many recovered incidents can't be marked as unplugged, and its storm can't be closed.**
- **Input:** A tree has a tolerance of 100 ns, a rule of 1 of 1 and a `storm_seconds` of 60. Send 300 uploads, each with unit a's next 10,000 frames, which alternate between 500 ns and 0. All are taken, and leave 1,500,000 `recovered` incidents in one storm. Then send `POST /trees/1/unplug` with `{"unit":"a"}`. That's a lot, but it's one unit that flapped for 45 minutes, and NOTES.md puts no limit on incidents.
- **Right answer:** 200, with the unit marked and its incidents closed. README.md and the ticket make no exception for size, and this is the very unit that staff would unplug.
- **What it did:** 503 "it can't be done now" after 30 s, three times out of three, on an otherwise idle server. The unit stayed unmarked and nothing was closed, so trying again gets no further. Each time, another unit's upload to that tree waited 29 s. `POST /storms/1/close` failed in the same way, which leaves closing them one by one. No data was lost.
- I didn't find the size at which this starts. The last ticket's author measured 5 s for 200,000.

### For the owner to decide
Each of these follows README.md or NOTES.md, but could hurt. The rule is 2 of 3, and a bad frame is 900 ns against a tolerance of 100.
1. **A jamming unit can still be shown as unplugged.** Upload bad 1001 to 1005, and mark the unit. Its numbering starts again with no higher `boot`, and it sends bad 1 to 49. All are `ignored`, so its open incident stays `unplugged`, which README.md's list of work leaves out.
2. **Uploads that arrive out of order can hide a rogue.** Good 10 to 12 and then bad 1 to 9 gives `added` 9, and no incident.
3. **One wrongly high number hides trips even if N is below M.** After a good frame 10^12, one upload of bad 1 to 49 and good 50 and 51 opens nothing, since only its last frames are judged. If the high frame is bad, an open incident doesn't recover, even after 98 good frames.
4. **An incident can close with no clean run.** Bad 1 and 2 and good 10, 1000 and 100000 are a recovery. A bad 500 that comes after the close changes nothing. And once the tolerance is raised to 1000, sending three old bad frames again recovers a unit that has sent nothing new.
5. **Some of a list can miss a mail for good.** If the relay takes one address and answers 452 for another, the mail is `partly_sent`, and the API doesn't say who missed it. If the relay hangs up at the last line, the mail stays `unconfirmed`, and isn't tried again.
6. **One flapping unit delays other trees' mail.** Without storms, one upload opened 2,000 incidents. With a relay that takes 0.25 s a mail, another tree's mail then waited 37 s.
7. **An upload that's sent again after an operator's forgetting opens a second incident** for the same frames, even with the same `boot`.

### What was tried, and found right
All of it was on the built program and Postgres.
- 1,000 random histories of 40 steps, against a model written for this review: late and repeated frames, offsets at the tolerance, new rules, boots, forgetting, closes and marks. Receipts, incidents, worst frames and suspects all agreed.
- 38 odd unit names, through uploads, filters, paging, marks and mails. Also NUL bytes, bad queries and patches, and the longest note. The frames of `..;` and `a\..\b` can't be shown, like those of the names that NOTES.md lists.
- 39 mixes of a relay's answers, with refusals, junk, hang-ups and 100 slow recipients. The server was also killed and stopped, before and after a mail's last line. No mail went twice.
- Strangers, staff and collectors on routes that aren't theirs. A key after its maker's new password and removal, and its revocation under load. A restart after the first admin's removal.
- On two servers: 399 marks that raced an upload, a storm's timing, and 60 rings of two to four admins who removed each other.
- 16 ports uploading at once, each with 128 units and an M of 1,000, took at most 1.4 s an upload. With bug 1's incidents, lists of them took at most 1 s, showing the storm took 8 s, and all of its mails went.

## 2027-01-07, at 0b486f3
A second review of the same code, which looked where the first didn't. The first one's bug is still there, since no code has changed.

### Bugs
**1. When 16 ports each upload a flapping unit at once, the uploads fail again and again, and the rest of the desk waits.**
- **Input:** 16 trees have a tolerance of 100 ns, a rule of 1 of 1 and no storms. At the same time, each is sent one upload of unit a's frames 0 to 9,999, which alternate between 500 ns and 0. An upload that fails is sent again 1 to 3 s later. That's extreme, but it's within every limit, and 16 ports can be one terminal. The server and Postgres shared four cores.
- **Right answer:** 200 for each, with 5,000 incidents. README.md lists the largest uploads, several at once, among what's tested. One of these alone takes 10 s. With as many frames and incidents spread over 125 units a port, all 16 are saved in 22 s.
- **What it did:** All 48 tries, three for each port, got 503 "it can't be done now" after 30 s. After 98 s no incident had been saved, so nobody was mailed. Meanwhile a one-frame upload to a quiet tree, and `GET /incidents/1`, each waited up to 30 s. With a `storm_seconds` of 60, 3 of the 16 were saved after four tries and 130 s.
- Eight such ports at once were saved in 20 s. So were 32 ports with a rule of 2 of 3 and 2,000 incidents each, in 21 s.

**2. On two servers, a mail that the relay put off can be lost for good.**
- **Input:** Two servers share a database. Upload bad frames 1 and 2 to a tree with a rule of 2 of 3. The relay answers the mail's last line with `451 4.3.0 try later`, and would take the next try. Just before that answer, the server that's sending loses its link to the database for 30 s. The other server keeps its own. That takes two faults at once, so it should be rare.
- **Right answer:** The mail is tried again, and goes once. The desk heard that nobody got it. NOTES.md says that such a refusal is tried again, and README.md says that the status is what the latest try learned, and that `unconfirmed` means that the answer hasn't been heard.
- **What it did:** The server logged "try 1 to mail incident 1 didn't succeed: the mail was deferred (451 4.3.0 at end_of_data)". But the mail stayed `unconfirmed`, with one try and no other due, and `POST /incidents/1/mail/retry` got 409. The list got nothing. That happened four times out of four, and twice more when the server was frozen for about that long instead. If the relay answers 250, the mail goes but also stays `unconfirmed`.
- The mail did go, on its second try, when the cut lasted 10 s, when both servers were cut off, and when there was one server, even after 120 s.

### For the owner to decide
Each of these follows README.md or NOTES.md, but could hurt. The rule is 2 of 3, with a tolerance of 100 ns.
1. **A rogue unit that's plugged in again can jam with no new mail.** Trip a unit, and mark it. It comes back under a higher `boot` with 49 frames at 9,000 ns. The mark ends, but its old incident is still open, so nobody is told. It only reappears in the list of work, in its old place.
2. **A storm can blame the victim, if units are uploaded separately.** A unit with an open incident from before the storm sends 5,000 ns just before and just after another trips at 130 ns, each in an upload of its own. The second unit is the only suspect, and the mail names only it.
3. **One wrongly high `boot` shuts out a port's collector.** After an empty upload with `boot` 2^53 - 1, its real uploads get 409, even if it raises its own. That lasts until an operator has the frames forgotten, and only the collector is told.
4. **One garbled name loses the whole upload.** If one unit's name has a control character, the upload gets 400, and another unit's trip in it isn't saved.
5. **A database outage makes even one server stop waiting for a slow relay.** The database is away for 30 s, and the relay takes 60 s to answer the last line with 451. The mail stays `unconfirmed`, and never goes.
6. **`/healthz` says `ok` while the database is away,** and uploads get 503.

### What was tried, and found right
All of it was on the built program and Postgres.
- The database's connection was cut at each round trip of an upload and its mail, before and after it was sent, with and without storms. That was 141 cuts, and each left one incident and one mail. On one server, outages of 2 and 45 s at each stage of a mail also left one mail.
- A server was frozen before a mail's mark, and woke after another had sent the mail. It didn't go twice.
- Four servers started at once on an empty database. A database from the first ticket's build (0a16d48) was upgraded, with 68 starts killed along the way. Its incidents were unchanged, and its waiting mails went.
- A relay with STARTTLS and a login, one with no TLS, one with an untrusted certificate, and a refused login. The password was never sent in the clear or logged. With the due times moved up by hand, a mail had eight tries at the right waits, and eight more after a retry.
- 2,000 trees, 100,000 storms and 1,000,000 incidents, put in by SQL. Each of 384 mixes of filters took at most 1.2 s. Then 2,000 uploads from 100 callers at once took 15 s, and each was mailed once.
- The largest flapping upload, with 3 ms added to each round trip to the database, was saved in 24 s of its 30. Uploads that queued behind a long one kept their order and their storm.
- Idempotency keys that were repeated or reused, odd JSON, odd account names and ids, odd and repeated addresses, 100 of the longest addresses, and full pages of the longest notes.
- Two small things, which I don't count as bugs. A misspelled filter, such as `?tree=1`, is ignored. And in 30 of 600 races of a close with a recovery, `closed_at` was before `recovered_at`, by under 1 ms.
