# Notes

## Rules that must always hold
1. A unit is declared rogue only when at least N of its last M frames fell outside tolerance, in order of sequence number. A frame that's reported twice counts once.
2. After each report, a unit whose last M frames break that rule has an open incident, and never more than one.
3. Every incident belongs to exactly one mail, which goes at most once, whatever crashes, races, times out or is retried.
4. An incident closes only after M consecutive in-window frames. Within one numbering, a new bad frame inside a recovery's run always takes it back, if it comes before the close or the next trip.
5. A closed incident stays closed. A later trip opens a new one.
6. A collector reports only on its own terminal's trees, and only while its key is live. Only operators change a tree's rule, its mailing list or its `storm_seconds`.
7. Frames sent under different boots are never judged together. An upload with no `boot` counts as sent under the tree's.
8. One admin always remains.
9. An incident's mail is due within the `storm_seconds` that applied when it opened.
10. Storms never change when an incident opens, recovers or may be closed.
11. A unit that has had a frame added since it was last marked is never shown as unplugged, even if the two race.
12. Marking a unit changes nothing for any other, even one of the same name on another tree.
13. No mail is lost when a server that's still running heard the relay put it off.
14. Only `recovered` incidents close, however many requests it takes.

## Other rules
- An offset is in whole nanoseconds, early or late. One of exactly the tolerance is in the window.
- Gaps in the numbering are allowed. A unit's last M frames are the M highest numbers that the desk has been sent, and a trip stands even if good frames later fill its gaps.
- A wrongly high sequence number stays among a unit's last M until the tree's frames are forgotten. Until then it can hide trips or hold off a recovery, and if N is M and that frame is good, the unit can't trip at all.
- A unit can trip before it has sent M frames, as soon as N of them are bad.
- A unit is known by its tree and its exact name, and appears with its first report. If the name is `.` or `..`, or has one of those between slashes, its frames can't be shown, but it's judged like any other.
- If a sequence number is reported twice, the first offset stands.
- An upload is judged frame by frame, so a trip in the middle of one opens an incident even if the unit has recovered by its end.
- The desk marks an incident `recovered`, and staff close it. If the unit trips again first, that's a new incident, which is mailed like any other.
- A silent unit's open incident can't be closed, even if the unit is marked as unplugged. It stays open until the unit sends M in-window frames in a row. Staff can add a note to it.
- Marking a unit closes its `recovered` incidents as if by hand, even if it was already marked. The first mark's name and time stay, and outlast the account. That time is never before the unit's `reported_at`. A `unit` that no upload could name, such as an empty one, gets 400.
- A mark ends when any frame of its unit is added, however late, and in no other way. So it outlasts forgetting, and an upload of ignored frames, even one that opens an incident under a new rule.
- A marked unit is still a suspect in its storms, and its mails still go.
- A late frame counts toward a trip only if it's among the unit's last M. So bad frames that arrive after M newer ones open no incident.
- A bad frame with a new number inside the run that a recovery rests on makes the incident `open` again, with no new mail. If the unit's last M are all in the window, it recovers at once on those. That doesn't happen once the incident is closed, the unit has a newer one, or the tree's frames have been forgotten.
- Every such frame of one upload is added, and not just the first. A number in the run is only new the first time that it's reported, even if that frame was good and was ignored as too late.
- A recovery that was saved before the desk kept each run's numbers is only taken back by a frame that's later than all the forgotten ones.
- If a port's numbers start again and its collector doesn't raise `boot`, its frames are ignored as old until an operator has the tree's frames forgotten.
- When a tree's frames are forgotten, by an operator or by a higher `boot`, an open incident stays open and a recovered one can still be closed. After an operator's forgetting any `boot` is taken, so an earlier upload that's sent again counts afresh.
- A new rule applies to each unit from its next report, and to the frames that are still held. Raising M doesn't bring back forgotten ones. It takes no recovery back, so a recovered unit that breaks it gets a new incident.
- An incident's `worst_frames` are the five worst among its tripping window's bad frames and every bad frame that's added while it's open, including one that takes its recovery back. Of two equal sizes, the lower number comes first. `bad_frames` and the tripping span stay as they were at the trip.
- For that, an upload counts frame by frame in order of sequence number, so a frame after the recovery is left out, and so is one before the frame that takes it back.
- An incident that stays open across a forgetting keeps its worst frames, so two of them can have one number.
- While a tree's `storm_seconds` is above 0, a new incident joins its latest storm if that storm's newest incident opened less than that long ago, and otherwise begins one. One upload's incidents open at one moment, and share a storm and a mail.
- Changing `storm_seconds` to another value ends the storm, even if it's then changed back, and its waiting mail still goes when due. Closing incidents or forgetting frames doesn't end a storm, and taking a recovery back doesn't prolong one.
- A storm's evidence is its own incidents, and each older incident of the tree that gained a bad frame while open, in an upload that opened one of the storm's. A frame that takes a recovery back counts, and so does one that isn't among the incident's five worst. The older incident doesn't join the storm, and isn't counted or closed with it.
- The suspects are the first five of the evidence's units, by the size of their worst offset as its incidents now stand, and then by name in byte order. If a unit's incidents tie, the oldest is given. A closed incident is still evidence.
- A new incident joins its storm's mail that hasn't been tried, or else starts another. From its first try a mail's incidents are fixed, even if it fails.
- A storm's first mail is due at once, and each later one `storm_seconds` after the one before it was first tried. Later tries and staff retries don't move that. If that try began while an upload was being saved, rule 9 comes first, and the mail is due `storm_seconds` after the upload's incidents opened.
- A storm's mail names the first suspect in its subject, and lists the suspects. It then has a line for each of its own incidents' units, ranked by just those incidents, and after 200 says how many units are left. If it has one incident, whose unit is the only suspect, it reads like a mail outside a storm.
- Retrying a failed mail by any of its incidents retries it once, for them all.
- A mail has the list, the worst frames and the suspects as they are at the time of the try, and goes even if its incidents have recovered or closed by then.
- Trees take turns to send their mails, so a tree's only waiting mail doesn't wait for another's backlog to clear. Without storms, an upload's mails after its first ten go in a second line, where trees also take turns, so a tree's mails can go out of order. A server tries up to eight mails at once in each line, and in the first, up to six of one tree's.
- A mail that may have gone isn't sent again, so an incident can end up with none. Nor is there a second mail for a list member whom the relay put off while it took the mail for the others.
- An answer that a server has heard counts once that server has the database back, however long that takes. The mail stays `unconfirmed` if the server dies or is stopped first, or never hears the answer. A server that has been without the database for about 15 s stops listening for one.
- A mail fails at once if the relay says that all of its addresses, or the message itself, are bad. Any other refusal is tried again, even a 5xx.
- A mail that staff retry gets eight fresh tries. An earlier try that had stalled can no longer complete it or change its status.
- Closing a closed incident succeeds and changes nothing. Notes can be added to it.
- Closing a storm closes its `recovered` incidents as if by hand, and leaves the open ones. The reply's `closed` counts just those that this request closed.
- One marking, or one closing of a storm, closes at most 100,000 incidents, those with the lowest ids. Each shows whoever sent the request that closed it. Until then it's `recovered` like any other, so a late bad frame can still take the unit's latest recovery back.
- `/healthz` takes a database that hasn't answered in 2 s to be out of reach, and may repeat an answer for 250 ms. It says nothing of the relay.
- A session lasts a week. A terminal's key works until it's revoked, even if the account that made it is removed.
- Any admin may remove any other account, which ends its sessions. Removing yourself gets 403. If two admins remove each other at once, one of them gets 401.
- The admin from the settings isn't added again once they've been removed.
- Terminals, trees, units, incidents, storms and notes are never deleted.
- Collectors have no quota of units, incidents or mails.
- An upload is saved whole or not at all. It has at most 10,000 reports, 1,024 units and 4 MiB. M is at most 1,000, `storm_seconds` is at most 3,600, a mailing list has 1 to 100 addresses, a name has at most 100 bytes, a note has at most 10,000 characters, and sequence numbers, boots and offsets are under 2^53.
