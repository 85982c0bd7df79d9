# Notes

## Open questions
- **Can staff close the incident of a unit that has gone silent?** Unplugging a rogue unit is the usual cure, and it then never sends M in-window frames. The spec allows no other way to close, so that incident stays open. Staff can add a note to it.
- **Who closes an incident?** The spec has staff close it, but only after M in-window frames. So the desk marks it `recovered` when it sees those, and staff may close it from then on. If the unit trips again first, that's a new incident with its own mail, since a relapse would otherwise go unreported.
- **"Exactly one mail" or "at most one"?** The spec says both, and SMTP can't give the first: if the server dies or the relay goes quiet just as a mail is completed, nobody knows whether it went. The desk never sends that mail again, and shows it as `unconfirmed`.
- **Does "consecutive" allow gaps in the sequence numbers?** Here it does, since a unit isn't granted a burst in every frame. A unit's last M frames are the M highest numbers that the desk has been sent.

## Rules that must always hold
1. A unit is declared rogue only when at least N of its last M frames fell outside tolerance, in order of sequence number. A frame that's reported twice counts once.
2. A unit whose last M frames break that rule has an open incident, and never more than one.
3. An incident yields at most one mail, whatever crashes, times out or is retried.
4. An incident closes only after M consecutive in-window frames.
5. A closed incident stays closed. A later trip opens a new one.
6. A collector reports only on its own terminal's trees, and only while its key is live. Only operators change a tree's rule or its mailing list.
