# Rogue ONU Alert Desk

An HTTP service on Postgres that finds optical network units which transmit outside their windows. Collectors upload burst-timing reports. When N of a unit's last M frames are outside its tree's tolerance, the desk opens an incident and mails the tree's list once. Incidents that open close together can be gathered into a storm, which shares its mails and names the likely culprit. Staff annotate the incident, and can close it after the unit has sent M in-window frames in a row.

## Running it
Postgres 14 or later has to be installed. This serves http://127.0.0.1:8080 on a development database, and prints mail to the log:

    ADMIN_NAME=root ADMIN_PASSWORD='a long secret' SMTP=log MAIL_FROM=desk@example.com stet run

`stet release` builds it into out/. Any number of copies can share a database.

| Setting | |
|-|-|
| `DATABASE_URL` | The Postgres database, which the server migrates as it starts |
| `ADMIN_NAME`, `ADMIN_PASSWORD` | The first admin, who is added once |
| `SMTP`, `MAIL_FROM` | The relay's HOST:PORT, which has to offer TLS, and the address that mail comes from |
| `SMTP_LOGIN` | user:password@HOST, if the relay needs a login |
| `SMTP_PLAIN` | `true` for a relay on the same machine that has no TLS |
| `HOST`, `PORT`, `HOSTS` | Where it listens, and the names that it answers to |

## A first incident

    api() { curl -s "127.0.0.1:8080$2" -H "Authorization: Bearer $1" ${3:+--json "$3"}; echo; }
    field() { sed "s/.*\"$1\":\"\([^\"]*\)\".*/\1/"; }

    me=$(curl -s 127.0.0.1:8080/login --json '{"name":"root","password":"a long secret"}' | field token)
    api $me /terminals '{"name":"olt-1"}'
    api $me /trees '{"terminal_id":1,"port":"0/1","rule":{"tolerance_ns":100,"n":2,"m":3},"mailing_list":["noc@example.com"]}'
    key=$(api $me /terminals/1/keys '{"label":"collector","password":"a long secret"}' | field key)

    api $key /reports '{"port":"0/1","reports":[
      {"unit":"ALCL0001","sequence":8,"offset_ns":-340},
      {"unit":"ALCL0001","sequence":7,"offset_ns":125}]}'
    api $me /incidents/1

## The API
Bodies are JSON, and callers send a session's token or a collector's key as a bearer token. The roles are `staff`, `operator` and `admin`, and each may do all that the ones before it may.

| Route | Who | |
|-|-|-|
| `POST /login` | anyone | `name` and `password`. The reply has a `token` |
| `POST /logout`, `POST /password` | staff | The second takes `password` and `new_password` |
| `GET`, `POST /accounts`, `DELETE /accounts/:id` | admin | `name`, `password` and `role`. An admin can remove anyone but themselves |
| `GET /terminals`, `/trees`, `/trees/:id` | staff | |
| `POST /terminals` | operator | `name` |
| `GET`, `POST /terminals/:id/keys`, `DELETE /terminals/:id/keys/:key_id` | operator | `label`, and your own `password`. The `key` is shown once |
| `POST /trees` | operator | `terminal_id`, `port`, `rule`, `mailing_list` and an optional `storm_seconds` |
| `PATCH /trees/:id` | operator | `mailing_list`, `storm_seconds`, or any part of `rule` |
| `DELETE /trees/:id/frames` | operator | Forgets the tree's frames, and puts its `boot` back to 0 |
| `POST /reports` | collector | `port`, `reports` and an optional `boot`. The reply counts the frames `added` and `ignored`, and lists the incidents `opened`. It's safe to send again |
| `GET /trees/:id/units`, `/trees/:id/units/:name` | staff | A tree's units, and one unit's last M frames. A unit's `reported_at` is when a frame of it was last added |
| `POST /trees/:id/unplug` | staff | `unit`. Marks it as unplugged, and closes up to 100,000 of its `recovered` incidents. The reply counts those it `closed`, and those `left` |
| `GET /incidents`, `/incidents/:id` | staff | Newest first. Filter by `status`, `mail`, `tree_id`, `storm_id`, `unit` or `unplugged` |
| `POST /incidents/:id/close` | staff | 409 while the incident is `open` |
| `GET`, `POST /incidents/:id/notes` | staff | `text` |
| `POST /incidents/:id/mail/retry` | staff | 409 unless the mail has `failed` |
| `GET /storms`, `/storms/:id` | staff | Newest first. Filter by `tree_id` |
| `POST /storms/:id/close` | staff | Closes up to 100,000 of its `recovered` incidents. The reply counts those it `closed`, those still `open`, and those `left` |
| `GET /healthz` | anyone | `ok`, or 503 while that server can't reach the database |

A list has `items`. If it also has a `next`, pass that as `?after=` for the following page.

Marking a unit and closing a storm close the oldest incidents first. `left` is how many of that unit's or storm's are still `recovered`, so repeat the request until that's 0, with a new `idempotency-key` if you send one. The first request marks the unit.

The desk holds each unit's last M frames. A frame is too late, and is `ignored`, if its number is no higher than one that has dropped out of those. There's one exception: while the unit's latest incident is `recovered`, a bad frame with a new number inside its run is `added` however late it is, and takes the recovery back.

A collector raises its `boot`, a whole number, whenever the port's numbering restarts or wraps. Each tree shows its own, which is 0 at first. An upload with a higher one first has the tree's frames forgotten, and its `boot` becomes the tree's. One with a lower one gets 409 `old_boot`, and saves nothing. An equal or missing one goes on with the tree's numbering.

An incident's `status` is `open`, then `recovered` once its unit has sent M in-window frames in a row, and then `closed`. Its `mail` is one of these, and the last three need a person's attention:

| `mail` | |
|-|-|
| `pending` | It's still to go, or is waiting its turn in a storm. There are eight tries, over about two hours |
| `sent` | The relay took it for the whole list |
| `partly_sent` | The relay took it for only some of the list. It isn't sent again |
| `unconfirmed` | It may have gone, but no answer from the relay has been saved. It isn't sent again. Every mail is in this state for a moment, while the relay answers. If the server that heard the answer has lost the database, the answer counts once it's back |
| `failed` | It reached nobody, and staff may retry it |

### Unplugged units
Once staff have unplugged a unit, they can mark it. The tree's list of units then has its `unplugged_at` and `unplugged_by`, which are otherwise null. Marking it again keeps the first name and time. A unit that has never reported on that tree gets 404.

Marking closes the unit's `recovered` incidents. **An `open` one stays open,** since an incident only closes after M in-window frames in a row. Every incident shows `unplugged`, which is true while its unit is marked, so these list the ones that still need work:

    api $me '/incidents?status=open&unplugged=false'   # rogue, and not yet unplugged
    api $me '/incidents?status=recovered'              # waiting to be closed

There's no route to take a mark off. It ends as soon as a frame of the unit is `added`, even a late one, so a mark on the wrong unit ends at its next report. Frames that are `ignored` leave it, and so does forgetting the tree's frames.

A build from before marks doesn't end them, so upgrade every copy before marking a unit.

### Storms
A rogue unit jams its neighbors, so they trip too. Give a tree a `storm_seconds` from 1 to 3,600, and each incident that opens less than that long after the one before it joins the same storm. With 0, which is the default, the tree has no storms. Changing it ends the current one.

An incident shows its `storm_id`, or null. A storm shows its `id`, `tree_id`, `terminal`, `port` and `began_at`, and how many of its incidents are `open`, `recovered` and `closed`.

Its `suspects` are the five units with the worst offsets, each with its `unit`, `offset_ns` and `incident_id`. They're drawn from the storm's incidents, and from any older one that gained a bad frame while open, in an upload that began or added to the storm. **This ranking is a guess.** The unit with the largest offset may not be the one that's jamming the others, and a unit stays a suspect after it has recovered.

A storm's incidents share mails. The first is due at once. Incidents that open after a mail's first try wait for the next, which is due `storm_seconds` after that try. Each mail names the suspects, and has a line for each unit with an incident in it, up to 200. An incident's `mail` and `mail_tries` are those of its mail, and retrying by any of a mail's incidents retries it for them all.

A build from before storms can't show or mail a storm's incidents properly, so upgrade every copy before setting `storm_seconds`.

## Limits
- **A marked unit that comes back bad gets no new mail while its old incident is open.** Its mark ends, so the incident returns to the list of work. But if its numbering has restarted with no higher `boot`, its frames are ignored as old, and it even stays marked.
- **A storm can miss a culprit whose incident is older,** unless the collector sends a port's units in one upload. An older incident is only evidence if it gains a bad frame in an upload that opens one of the storm's.
- **One wrongly high sequence number can hide trips, or hold off a recovery,** even if N is below M. That frame stays the unit's latest, so only the end of each later upload is judged, and if it's bad, the unit has no run of M good frames. That lasts until the tree's frames are forgotten.

## How sure it is
**Proved of an upload,** for any held frames, rule and reports (src/history.stet, src/rule.stet, src/watch.stet):
- A unit's frames are held in order of sequence number. Each reported frame joins them unless it's a repeat or is no later than one that was forgotten, and a repeat keeps its first offset. Afterward the last M are kept, and just the earlier ones are forgotten.
- A unit trips only when N of its last M frames are outside tolerance, so one with no bad frame never trips. It recovers only after a run of M in-window frames in a row. A trip or a recovery records the first and last of those frames, and a trip records how many were bad.
- The rule is checked at the unit's highest-numbered frame from before the upload, and at each higher one. No trip or recovery there is missed or put off, and the two alternate. So a unit whose last M held frames break the rule always ends up rogue.
- A trip's worst frames are the five worst among the bad frames that tripped it and the upload's later ones, as far as the recovery. An incident from an earlier upload is given exactly the new bad frames that come while it's open. Merging those into its saved five is only tested.
- While a unit's latest incident is `recovered`, that's taken back exactly when an upload in the same numbering has a bad frame with a new number inside the run, however late. If the run's frames are no longer held, telling which numbers are new is only tested.
- A recovered unit's frames from after its run can only make it rogue by a new trip, however the rule has changed.
- Holding just the last M frames doesn't change how later ones are judged. The exception is just after M is raised, when it can hide a trip or a recovery, but can't cause one.
- An upload opens one incident for each trip, in order, with the recovery that follows that trip. That the database added as many rows is checked on every call. An upload only saves a recovery, or takes one back, where it found that (src/reports.stet). Without storms it queues one mail for each incident. With them, it gives all the incidents in its reply one storm and one mail (src/storms.stet).
- An upload with a lower `boot` than the tree's records no frames. One with a higher `boot` has the tree's frames forgotten before it records any, and no other upload has them forgotten.

Those rules leave two gaps:
- **"In a row" skips numbers that were never reported.** With an M of 3, good frames 10, 1000 and 100000 are a recovery.
- **Late bad frames can go without an incident, even if they're `added`.** They only trip the rule if they're among the unit's last M, though they might have tripped it had they come in order.

These proofs stop at the SQL, since a proof sees which functions are called and not what their statements do. So these are only tested: splitting an upload by unit, reading a unit's frames and its incident back, saving what was found to the right rows, that ids rise in the order of the trips, and that an older incident's recovery, or its taking back, is saved at all.

**Proved of a mail** (src/delivery.stet, src/alerts.stet, src/sending.stet):
- In any order of tries, crashes, late answers and staff retries, at most one try gets the relay to take the mail. Each try uses up one of a limited number.
- A try only lets the relay take the mail after it has checked that the mail is `pending` and has had no newer try, and has saved it as `unconfirmed`.
- A storm's new incidents join its latest mail if that has had no try, and otherwise start a new one. Either way, their mail is due within `storm_seconds` of their opening.
- A try doesn't end until a transaction that applies the relay's answer has committed, unless the server is being stopped.
- When a mail's latest try ends, the status says what that try learned. A mail that's `sent` or `partly_sent` stays so.

That relies on the database's row locks, and on a try reporting that nobody got the mail only when that's so. Reading the relay's answers, and saving each step of a try or a staff retry, are only tested. So are finding and locking a storm's latest mail, and reading the time at which its incidents opened. It's also only tested that a mail goes at all, no sooner than it should, to the right list and with the right text. So is that trees take turns, which keeps one tree's backlog from holding up another's mail. **A mail that's due can still be late,** if it's behind many of its own tree's, or many trees have mail waiting at once. One that wasn't among its upload's first ten can also wait while the server takes in a burst of others, at about 15,000 a second.

**Checked by the compiler:** writing a tree's units, incidents or storms takes the value that locking the tree returns, and changing a tree's rule, list or `storm_seconds` takes an operator. An upload can only set the `boot` through the function that forgets the tree's frames. Only uploads call the functions that open an incident, put it in a storm, mark it recovered or undo that, and only the proved function completes a mail.

**Checked by the database on every write:**
- A unit has at most one open incident, an incident closes only from `recovered`, and a closed one never changes.
- An incident in a storm keeps that storm and its mail, and a storm has at most one untried mail.
- The last admin can't be deleted.
- A mail that's `sent` or `partly_sent` keeps that status, and no mail is deleted. Only a `pending` one gets a new try, and only a `failed` one gets a fresh set. The database does let `unconfirmed` go back to `pending` or `failed`, since it can't tell whether the try learned that nobody got the mail.

**Only tested:** besides the above, which storm an incident joins, the suspects and their evidence, closing an incident or a storm, changing a rule, forgetting a tree's frames, `reported_at`, marking a unit and ending its mark, removing an account, who may call what, and that passwords, tokens and keys aren't logged or saved. The tests include:
- the whole server against a plain model, with frames in any order, and with storms, suspects, mails and marks
- uploads that race each other, a change of rule or of `storm_seconds`, forgetting, a new boot, a close, a marking, their storm's mail and a key's revocation, and two admins who remove each other
- a crash at each point of a slow delivery, and a sample of all other single faults, with and without storms
- servers that lose the database just before the relay answers, while another keeps it
- 16 flapping ports at once, with and without storms, while other requests are timed
- a tree's only mail behind other trees' backlogs, which is run at its largest by hand, from slow/
- closing 250,000 incidents by several requests, and 1,500,000 by hand, from slow/
- `/healthz` while the database refuses, hangs or drops calls, and under those 16 ports' load
- every route as every kind of caller, two real servers on one database, and the largest uploads, alone, several at once and as a storm
