# Rogue ONU Alert Desk

The desk finds a faulty device on a fiber network, and mails the people who can fix it. It's an HTTP service that keeps its data in Postgres.

In a passive optical network, each customer has an optical network unit, which is called an ONU or just a **unit**. Many units share one branching fiber, called a **tree**, which hangs from one port of a line **terminal**. The units take turns to transmit, each in a window of time that the terminal grants. A unit that transmits outside its window is **rogue**, and corrupts the traffic of every other unit on its tree.

A **frame** is one of a unit's numbered turns to transmit. A **collector** on the terminal measures each frame's **offset**, which is how many whole nanoseconds early or late it was, and uploads those reports to the desk. A frame is **bad** if its offset, early or late, is more than the tree's **tolerance**. Otherwise it's **good**, or in its window.

One bad frame may be noise, so each tree has a rule of **N of M**: a unit is rogue when at least N of its last M frames are bad, in order of their numbers. Under a rule of 2 of 3, for example, two bad frames among a unit's last three **trip** the rule. The desk then opens an **incident**, and mails the tree's list once. When the unit has sent M good frames in a row, the incident has **recovered**, and staff can close it.

## From a start to a closed incident
You need Stet, curl 7.82 or later, and Postgres 14 or later. The example expects a new database, so that each id is 1.

**1. Start the desk** in this folder. This serves http://127.0.0.1:8080 on a development database, and prints each mail to the log in place of sending it. Wait until it says that it's listening.

    ADMIN_NAME=root ADMIN_PASSWORD='a long secret' SMTP=log MAIL_FROM=desk@example.com stet run

**2. Log in,** from another shell. `api` takes a token, a path and any body to post, and `field` picks a text out of a reply.

    api() { curl -s "127.0.0.1:8080$2" -H "Authorization: Bearer $1" ${3:+--json} ${3:+"$3"}; echo; }
    field() { sed "s/.*\"$1\":\"\([^\"]*\)\".*/\1/"; }
    me=$(curl -s 127.0.0.1:8080/login --json '{"name":"root","password":"a long secret"}' | field token)

**3. Add a terminal, a tree and a key** for the terminal's collector. The tree has a tolerance of 100 ns and a rule of 2 of 3.

    api $me /terminals '{"name":"olt-1"}'
    api $me /trees '{"terminal_id":1,"port":"0/1","rule":{"tolerance_ns":100,"n":2,"m":3},"mailing_list":["noc@example.com"]}'
    key=$(api $me /terminals/1/keys '{"label":"collector","password":"a long secret"}' | field key)

**4. Report two bad frames,** as the collector would. The reply is `{"added":2,"ignored":0,"opened":[1]}`, which says that incident 1 has opened.

    api $key /reports '{"port":"0/1","reports":[
      {"unit":"ALCL0001","sequence":8,"offset_ns":-340},
      {"unit":"ALCL0001","sequence":7,"offset_ns":125}]}'

**5. See the mail.** It appears in the first shell's log, with the subject `Rogue ONU ALCL0001 on olt-1 port 0/1 (incident 1)`. These commands print `open` and `sent`.

    sleep 2
    api $me /incidents/1 | field status
    api $me /incidents/1 | field mail

**6. Report three good frames,** as the collector would once the unit is mended. The second command prints `recovered`.

    api $key /reports '{"port":"0/1","reports":[
      {"unit":"ALCL0001","sequence":9,"offset_ns":4},
      {"unit":"ALCL0001","sequence":10,"offset_ns":-12},
      {"unit":"ALCL0001","sequence":11,"offset_ns":0}]}'
    api $me /incidents/1 | field status

**7. Add a note, and close the incident.** The last command prints `closed`.

    api $me /incidents/1/notes '{"text":"Replaced the laser."}'
    api $me /incidents/1/close '{}'
    api $me /incidents/1 | field status

## Running it for real
`stet release` builds the desk into out/. Any number of copies can share a database. It reads these environment variables:

| Setting | |
|-|-|
| `DATABASE_URL` | The Postgres database, which the server migrates as it starts |
| `ADMIN_NAME`, `ADMIN_PASSWORD` | The first admin, who is added once |
| `SMTP`, `MAIL_FROM` | The relay's HOST:PORT, which has to offer TLS, and the address that mail comes from |
| `SMTP_LOGIN` | user:password@HOST, if the relay needs a login |
| `SMTP_PLAIN` | `true` for a relay on the same machine that has no TLS |
| `HOST`, `PORT`, `HOSTS` | Where it listens, and the names that it answers to |

## The API
Bodies are JSON, and callers send a session's token or a collector's key as a bearer token. The roles are `staff`, `operator` and `admin`, and each may do all that the ones before it may.

| Route | Who | |
|-|-|-|
| `POST /login` | anyone | `name` and `password`. The reply has a `token` |
| `POST /logout`, `POST /password` | staff | The second takes `password` and `new_password` |
| `GET`, `POST /accounts`, `DELETE /accounts/:id` | admin | `name`, `password` and `role`. An admin can remove anyone but themselves |
| `GET /terminals`, `/trees`, `/trees/:id` | staff | |
| `POST /terminals` | operator | `name` |
| `GET`, `POST /terminals/:id/keys`, `DELETE /terminals/:id/keys/:key_id` | operator | `label`, and your own `password`. The `key` is shown once |
| `POST /trees` | operator | `terminal_id`, `port`, `rule`, `mailing_list` and an optional `storm_seconds` |
| `PATCH /trees/:id` | operator | `mailing_list`, `storm_seconds`, or any part of `rule` |
| `DELETE /trees/:id/frames` | operator | Forgets the tree's frames, and puts its `boot` back to 0 |
| `POST /reports` | collector | `port`, `reports` and an optional `boot`. The reply counts the frames `added` and `ignored`, and lists the incidents `opened`. It's safe to send again |
| `GET /trees/:id/units`, `/trees/:id/units/:name` | staff | A tree's units, and one unit's last M frames. A unit's `reported_at` is when a frame of it was last added |
| `POST /trees/:id/unplug` | staff | `unit`. Marks it as unplugged, and closes up to 100,000 of its `recovered` incidents. The reply counts those it `closed`, and those `left` |
| `GET /incidents`, `/incidents/:id` | staff | Newest first. Filter by `status`, `mail`, `tree_id`, `storm_id`, `unit` or `unplugged` |
| `POST /incidents/:id/close` | staff | 409 while the incident is `open` |
| `GET`, `POST /incidents/:id/notes` | staff | `text` |
| `POST /incidents/:id/mail/retry` | staff | 409 unless the mail has `failed` |
| `GET /storms`, `/storms/:id` | staff | Newest first. Filter by `tree_id` |
| `POST /storms/:id/close` | staff | Closes up to 100,000 of its `recovered` incidents. The reply counts those it `closed`, those still `open`, and those `left` |
| `GET /healthz` | anyone | `ok`, or 503 while that server can't reach the database |

A list has `items`. If it also has a `next`, pass that as `?after=` for the following page.

### Uploads
Each report has a `unit`, a `sequence` number and an `offset_ns`. Reports may come in any order, and the numbers may have gaps. If a number is reported twice, the first offset stands. An upload is judged frame by frame, so a trip in the middle of one opens an incident even if the unit has recovered by its end.

The desk holds each unit's last M frames, and forgets the earlier ones. A frame is too late, and is `ignored`, if its number is no higher than one that has been forgotten. There's one exception. A recovery rests on a run of M good frames, and while the unit's latest incident is `recovered`, a bad frame with a new number inside that run is `added` however late it is. It takes the recovery back, so the incident is `open` again.

A collector raises its `boot`, a whole number, whenever the port's numbering restarts or wraps. Each tree shows its own, which is 0 at first. An upload with a higher one first has the tree's frames forgotten, and its `boot` becomes the tree's. One with a lower one gets 409 `old_boot`, and saves nothing. An equal or missing one goes on with the tree's numbering. So if the numbers restart with no higher `boot`, the frames are ignored as old until an operator has the tree's frames forgotten.

### Incidents and their mail
An incident's `status` is `open`, then `recovered`, and then `closed`. If its unit trips again after the recovery, that's a new incident with its own mail, whether or not staff have closed the first.

Marking a unit as unplugged and closing a storm, which are described below, each close many incidents, oldest first. The reply's `left` is how many of that unit's or storm's are still `recovered`, so repeat the request until that's 0, with a new `idempotency-key` if you send one. The first request marks the unit.

An incident's `mail` is one of these, and the last three need a person's attention:

| `mail` | |
|-|-|
| `pending` | It's still to go, or is waiting its turn in a storm. There are eight tries, over about two hours |
| `sent` | The relay took it for the whole list |
| `partly_sent` | The relay took it for only some of the list. It isn't sent again |
| `unconfirmed` | It may have gone, but no answer from the relay has been saved. It isn't sent again. Every mail is in this state for a moment, while the relay answers. If the server that heard the answer has lost the database, the answer counts once it's back |
| `failed` | It reached nobody, and staff may retry it |

### Unplugged units
Once staff have unplugged a unit, they can mark it. The tree's list of units then has its `unplugged_at` and `unplugged_by`, which are otherwise null. Marking it again keeps the first name and time. A unit that has never reported on that tree gets 404. A marked unit's mails still go, and it can still be a storm's suspect.

Marking closes the unit's `recovered` incidents. **An `open` one stays open,** since an incident only closes after M in-window frames in a row. Every incident shows `unplugged`, which is true while its unit is marked, so these list the ones that still need work:

    api $me '/incidents?status=open&unplugged=false'   # rogue, and not yet unplugged
    api $me '/incidents?status=recovered'              # waiting to be closed

There's no route to take a mark off. It ends as soon as a frame of the unit is `added`, even a late one, so a mark on the wrong unit ends at its next report. Frames that are `ignored` leave it, and so does forgetting the tree's frames.

### Storms
A rogue unit jams its neighbors, so they trip too. Give a tree a `storm_seconds` from 1 to 3,600, and each incident that opens less than that long after the one before it joins the same storm. With 0, which is the default, the tree has no storms. Changing it ends the current one.

An incident shows its `storm_id`, or null. A storm shows its `id`, `tree_id`, `terminal`, `port` and `began_at`, and how many of its incidents are `open`, `recovered` and `closed`.

Its `suspects` are the five units with the worst offsets, each with its `unit`, `offset_ns` and `incident_id`. They're drawn from the storm's incidents, and from any older one that gained a bad frame while open, in an upload that began or added to the storm. **This ranking is a guess.** The unit with the largest offset may not be the one that's jamming the others, and a unit stays a suspect after it has recovered.

A storm's incidents share mails. The first is due at once. Incidents that open after a mail's first try wait for the next, which is due `storm_seconds` after that try. Each mail names the suspects, and has a line for each unit with an incident in it, up to 200. An incident's `mail` and `mail_tries` are those of its mail, and retrying by any of a mail's incidents retries it for them all.

## Limits
**Sizes**
- An upload has at most 10,000 reports, 1,024 units and 4 MiB.
- M is at most 1,000, and a mailing list has 1 to 100 addresses.
- The name of a terminal, a port or a unit has at most 100 bytes, and a note has at most 10,000 characters.
- Sequence numbers, boots and the sizes of offsets are under 2^53.

**What the desk can miss**
- **"In a row" skips numbers that were never reported.** With an M of 3, good frames 10, 1000 and 100000 are a recovery.
- **Late bad frames can go without an incident, even if they're `added`.** They only trip the rule if they're among the unit's last M, though they might have tripped it had they come in order.
- **One wrongly high sequence number can hide trips, or hold off a recovery.** That frame stays the unit's latest, so only the end of each later upload is judged. If it's bad, the unit has no run of M good frames. If it's good and N is M, the unit can't trip at all. That lasts until the tree's frames are forgotten.
- **A marked unit that comes back bad gets no new mail while its old incident is open.** Its mark ends, so the incident returns to the list of work. But if its numbering has restarted with no higher `boot`, its frames are ignored as old, and it even stays marked.
- **A storm can miss a culprit whose incident is older,** unless the collector sends a port's units in one upload. An older incident is only evidence if it gains a bad frame in an upload that opens one of the storm's.

**Mail**
- **A mail that's due can still be late.** Trees take turns, so one tree's backlog doesn't hold up another's mail. But a mail waits if it's behind many of its own tree's, or if many trees have mail waiting at once. One that wasn't among its upload's first ten can also wait while the server takes in a burst of others, at about 15,000 a second.
- **An incident can end up with no mail,** since one that may have gone is never sent again. That happens to an `unconfirmed` mail whose answer is never heard, and to the rest of the list after a `partly_sent` one.

## Upgrading
A new build migrates the database as it starts. If several copies share that database, upgrade every one before you use either of these:
- **Storms.** A build from before storms can't show or mail a storm's incidents properly, so wait before setting `storm_seconds`.
- **Marking a unit as unplugged.** A build from before marks doesn't end them.

## What is proved
`stet prove` shows that these hold for every input. A proof sees which functions are called, but not what their SQL does, so each relies on statements that are only tested.

**Judging a unit** (src/history.stet, src/rule.stet and src/watch.stet)
- Frames are judged in order of their numbers, and a repeated one counts once.
- A unit trips only when N of its last M frames are bad, so one with no bad frame never trips. It recovers only after M good frames in a row.
- No trip or recovery is missed or put off, from the unit's highest-numbered frame before the upload onward. So a unit whose last M frames break the rule always ends up rogue. Trips and recoveries alternate, so a rogue unit doesn't trip again.
- While a unit's latest incident is `recovered`, a new bad frame inside its run takes the recovery back, and nothing else does. Frames from after the run can only make the unit rogue by a new trip, even if the rule has changed.
- A trip records the right span of frames, the right count of bad ones, and the five worst offsets from that span as far as the recovery or the upload's end. An incident that the unit already had is given just the new bad frames that come while it's open.
- Keeping only the last M frames doesn't change how later ones are judged. Just after M is raised it can hide a trip or a recovery, but can't cause one.

**Saving an upload** (src/reports.stet, src/alerts.stet and src/storms.stet)
- Each trip opens one incident, with the recovery that follows it, and the reply lists just those incidents. That the database added as many rows is checked on every call.
- A recovery is only saved, or taken back, where the judging found that.
- Each new incident is given a mail. On a tree with storms, an upload's incidents are given one storm and one mail. That's the storm's latest mail if it hasn't been tried, and otherwise a new one, and it's due within `storm_seconds`.
- An upload with a lower `boot` saves no frames. One with a higher `boot` first has the tree's frames forgotten, and no other upload does.

**Sending a mail** (src/delivery.stet and src/sending.stet)
- The relay takes a mail at most once, in any order of tries, crashes, late answers and staff retries. This relies on the database's row locks, and on the relay's answers being read correctly.
- A mail is saved as `unconfirmed` before the relay can take it, and each try uses up one of a limited number.
- A try doesn't end until it has saved the relay's answer, unless the server is being stopped.
- When a mail's latest try ends, its status says what that try learned. One that's `sent` or `partly_sent` stays so.

**The compiler also checks** that changing a tree's units, incidents or storms takes the value that locking the tree returns, and that changing its rule, list or `storm_seconds` takes an operator. Only uploads call the functions that open an incident, put it in a storm, or save or take back its recovery. An upload can only set the `boot` through the function that forgets the tree's frames, and only the proved function completes a mail.

**The database refuses** any write that would break one of these:
- A unit has at most one open incident, an incident closes only from `recovered`, and a closed one never changes.
- An incident in a storm keeps that storm and its mail, and a storm has at most one untried mail.
- A mail that's `sent` or `partly_sent` keeps that status, and no mail is deleted. Only a `pending` one gets a new try, and only a `failed` one gets a fresh set. An `unconfirmed` one may go back to `pending` or `failed`, since the database can't tell whether the try learned that nobody got it.
- The last admin can't be deleted.

## What is only tested
Everything else is only tested. These are the main jobs that no proof covers:
- **Uploads:** splitting one by unit, reading and saving the right rows, and giving incidents their ids in order. It's also only tested that an older incident's recovery, its taking back and its worst offsets are saved, and that new numbers are told from repeats in a run whose frames have been forgotten.
- **Mail:** sending it at all, no sooner than it's due, to the right list and with the right text. That includes having trees take turns, reading the relay's answers, and saving each step of a try or a staff retry.
- **Storms:** choosing an incident's storm, finding and locking that storm's latest mail, reading the time at which its incidents opened, and ranking the suspects.
- **Incidents and units:** closing an incident or a storm, changing a rule, forgetting a tree's frames, marking a unit, ending its mark and keeping its `reported_at`.
- **Accounts:** deciding who may call what, removing an account, and keeping passwords, tokens and keys out of the log and the database.

`stet test --scripts` runs the tests. They compare the whole server with a plain model, race uploads against the other requests, and call every route as every kind of caller. They crash the server at each point of a slow delivery, try a sample of other single faults, and cut it off from the database. They also run two real servers on one database, the largest uploads, 16 flapping ports at once, and the closing of 250,000 incidents. The scripts in slow/ are run by hand, and try the longest backlogs of mail and the closing of 1,500,000 incidents.
