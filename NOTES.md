# Notes

## Rules that must always hold
1. A unit is declared rogue only when at least N of its last M frames fell outside tolerance, in order of sequence number. A frame that's reported twice counts once. After each report, a unit whose last M frames break that rule has an open incident, and no unit ever has two.
2. Frames sent under different boots are never judged together. An upload with no `boot` counts as sent under the tree's.
3. An incident closes only once it's `recovered`, which takes M consecutive in-window frames. That holds by every route, with or without storms. Within one numbering, a new bad frame inside a recovery's run always takes it back, if it comes before the close or the next trip.
4. A closed incident stays closed. A later trip opens a new one.
5. Every incident belongs to exactly one mail, which goes at most once, whatever crashes, races, times out or is retried. That mail is due within the `storm_seconds` that applied when the incident opened.
6. No mail is lost when a server that's still running heard the relay put it off.
7. A unit that has had a frame added since it was last marked is never shown as unplugged, even if the two race.
8. Marking a unit changes nothing for any other, even one of the same name on another tree.
9. A collector reports only on its own terminal's trees, and only while its key is live. Only operators change a tree's rule, its mailing list or its `storm_seconds`.
10. One admin always remains.

## Other rules
These are the ones that neither SPEC.md nor README.md gives.

### Frames
- An upload is saved whole or not at all.
- A unit is known by its tree and its exact name, and appears with its first report. If the name is `.` or `..`, or has one of those between slashes, its frames can't be shown, but it's judged like any other.
- A unit can trip before it has sent M frames, as soon as N of them are bad. A trip stands even if good frames later fill gaps in its numbering.
- A new rule applies to each unit from its next report, and to the frames that are still held. Raising M doesn't bring back forgotten ones. It takes no recovery back, so a recovered unit that breaks it gets a new incident.
- When a tree's frames are forgotten, an open incident stays open, and a recovered one can still be closed but can no longer be taken back. After an operator's forgetting any `boot` is taken, so an earlier upload that's sent again counts afresh.

### Incidents
- An incident whose recovery is taken back gets no new mail. If the unit's last M frames are all in the window, it recovers at once on those.
- Every bad frame with a new number inside the run is added, and not just an upload's first. A number is only new the first time that it's reported, even if that frame was good and was ignored as too late.
- A recovery that was saved before the desk kept each run's numbers is only taken back by a frame that's later than all the forgotten ones.
- An incident's `worst_frames` are the five worst among its tripping window's bad frames and every bad frame that's added while it's open. Within an upload, it's open from the frame that takes its recovery back as far as the next recovery. Of two equal sizes, the lower number comes first, and after a forgetting, two can have one number. `bad_frames` and the tripping span stay as they were at the trip.
- Closing a closed incident succeeds and changes nothing. An incident takes notes in any status.
- An incident that's closed by marking its unit or closing its storm shows whoever sent the request that closed it. One that's `left` is `recovered` like any other.
- A mark's name and time outlast the account, and that time is never before the unit's `reported_at`. Marking a `unit` that no upload could name, such as an empty one, gets 400.

### Storms
- One upload's incidents open at one moment.
- A storm that's ended by a change of `storm_seconds` stays ended if that's changed back, and its waiting mail still goes when due. Closing incidents or forgetting frames doesn't end a storm, and taking a recovery back doesn't prolong one.
- Any bad frame that an older open incident gains makes it evidence, even one that takes its recovery back or isn't among its five worst. It doesn't join the storm, and isn't counted or closed with it. A closed incident is still evidence.
- Suspects are ranked by the size of their worst offset as their incidents now stand, and then by name in byte order. If a unit's incidents tie, the oldest is given.
- A mail's later tries and staff retries don't move the time of its storm's next mail. If its first try began while an upload was being saved, the next is due `storm_seconds` after that upload's incidents opened.
- A storm's mail names the first suspect in its subject. Its units are ranked by just that mail's incidents, and after 200 it says how many are left. If it has one incident, whose unit is the only suspect, it reads like a mail outside a storm.

### Mail
- A mail has the list, the worst frames and the suspects as they are at the time of the try, and goes even if its incidents have recovered or closed by then.
- Without storms, an upload's mails after its first ten go in a second queue, so a tree's mails can go out of order. Trees take turns in both queues. A server tries up to eight mails at once in each, and in the first, up to six of one tree's.
- A mail fails at once if the relay says that all of its addresses, or the message itself, are bad. Any other refusal is tried again, even a 5xx.
- A mail that staff retry gets eight fresh tries. An earlier try that had stalled can no longer complete it or change its status.
- A mail stays `unconfirmed` if its server dies or is stopped before it has saved the relay's answer, or never hears one. A server that has been without the database for about 15 s stops listening for an answer.

### Accounts and the server
- A session lasts a week. A terminal's key works until it's revoked, even if the account that made it is removed.
- Removing an account ends its sessions, and removing your own gets 403. If two admins remove each other at once, one of them gets 401.
- Terminals, trees, units, incidents, storms and notes are never deleted, and collectors have no quota of units, incidents or mails.
- `/healthz` takes a database that hasn't answered in 2 s to be out of reach, and may repeat an answer for 250 ms. It says nothing of the relay.
