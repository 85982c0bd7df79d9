// Collectors' uploads of burst-timing reports.
import error
import json { Json }
import server/db { Tx }
import server/http
import server/verbs { Verbs }
import ./access { LockedTree }
import ./alerts
import ./history { Frame, Offset, Sequence }
import ./incidents
import ./names { Name }
import ./storms
import ./units { SavedUnit }
import ./watch { Observation }

const max_reports = 10_000

// No PON standard has more ONU ids than this on one port.
const max_units = 1_024

pub fn add_routes(edit router: http.Router<Text>) {
  // A large upload needs more CPU time than a request gets in all. On a route with its own
  // `time_limit`, that only limits each stretch between two statements.
  options = http.Options { caller_kinds: ["device"], max_body: 4 << 20, time_limit: 30s }

  // Frames count once however often they're sent, so a retry needs no idempotency key.
  router.with(options, group => group.change("POST /reports", upload, key: :ignored))
}

data Report is Json { unit: Name, sequence: Sequence, offset_ns: Offset }
type Reports = List<Report> where it.size <= max_reports, "can't have over 10,000 reports"

// The collector raises this whenever the port's numbering restarts or wraps.
type Boot = Int where 0 <= it <= history.max_exact

data Upload is Json { port: Name, boot: Boot?, reports: Reports }

// `ignored` counts repeats, and frames that came too late to count.
// `opened` has the ids of new incidents.
data Receipt is Json { added: Int, ignored: Int, opened: List<Int> }

fn upload(caller: http.SignedIn<Text>, edit tx: Tx, sent: Upload) -> Receipt {
  // Frames never join those of another boot, and only a higher boot has any forgotten.
  claim before record_frames(_, on, _, _) {
    boot = sent.boot else on.boot
    boot == on.boot or units.restart_numbering(_, on, boot) returned _
  }

  claim before units.restart_numbering(_, on, boot) {
    sent.boot == some(boot) and boot > on.boot and record_frames never called
  }

  // The receipt lists just the incidents that were opened, in order.
  claim if succeeds {
    result.opened == record_frames.calls.flat_map(call => call.result?.opened else [])
  }

  // An upload's new incidents are each given a mail, or on a tree with storms, are given their
  // storm and their mail together.
  claim if succeeds and result.opened.size > 0 {
    last access.lock_own_tree returned on
      and alerts.add.calls.size + storms.gather.calls.size == 1
      and if on.storm_seconds == 0 {
        last alerts.add(_, on, result.opened) returned _
      } else {
        last storms.gather(_, on, result.opened, _) returned _
      }
  }

  collector = access.admit_collector(edit tx, caller)
  by_unit = sent.reports.group_by(report => copy report.unit)
  error.check(by_unit.size <= max_units, "An upload can't name over {max_units} units.")

  tree = access.lock_own_tree(edit tx, collector, sent.port)
  if sent.boot is some(boot) {
    if boot < tree.boot {
      fail error.conflict("The port has reported under a higher boot.", code: "old_boot")
    }

    if boot > tree.boot { units.restart_numbering(edit tx, tree, boot) }
  }

  var added = 0, opened = List<Int>(), older_evidence = List<Int>()
  for name, reports in by_unit {
    frames = reports.map(report => Frame { sequence: report.sequence, offset_ns: report.offset_ns })
    recorded = record_frames(edit tx, tree, name, frames)
    added += recorded.added
    opened.extend(recorded.opened)
    if recorded.older_evidence is some(id) { older_evidence.push(id) }
  }

  // This comes last, since in a storm it locks a mail that may be about to fall due.
  queue_mail(edit tx, tree, opened, older_evidence)
  Receipt { added, ignored: sent.reports.size - added, opened }
}

fn queue_mail(edit tx: Tx, tree: LockedTree, opened: [Int], older_evidence: [Int]) {
  if opened.is_empty() { return }
  if tree.storm_seconds == 0 {
    alerts.add(edit tx, tree, opened)
  } else {
    storms.gather(edit tx, tree, opened, older_evidence)
  }
}

// ## One unit's part of an upload

// `older_evidence` is the incident that the unit already had, if that gained a bad frame while it
// was open. It counts toward the suspects of any storm that the upload adds to.
data Recorded { added: Int, opened: List<Int>, older_evidence: Int? }

fn record_frames(edit tx: Tx, tree: LockedTree, name: Str, frames: [Frame]) -> Recorded {
  // The unit is judged by its own tree's rule, and an incident changes only as that finds.
  claim before watch.observe(_, rule, _, reported, _) { rule == tree.rule and reported == frames }
  claim before incidents.open(_, on, unit_name, spells) {
    on == tree
      and unit_name == name
      and last watch.observe returned seen
      and watch.are_spells_of(spells, seen.findings)
  }

  claim before incidents.save_recovery(_, _, _, recovery) {
    last watch.observe returned seen and seen.findings.has(:recovered(recovery))
  }

  claim before incidents.undo_recovery(_, _, _) {
    last watch.observe returned seen and seen.findings.has(:recovery_undone)
  }

  claim before incidents.add_bad_frames(_, _, _, bad) {
    last watch.observe returned seen and bad == seen.bad_while_open and incidents.open never called
  }

  // Each trip opens one incident, which the result lists.
  claim if succeeds {
    last watch.observe returned seen
      and incidents.open.calls.size == 1
      and last incidents.open returned ids
      and ids.size == seen.findings.count(finding => finding is :tripped(_))
      and result.opened == ids
  }

  var unit = units.load(edit tx, tree, name)
  seen = judge(edit tx, tree, edit unit, frames)
  update_older_incident(edit tx, tree, unit, seen)
  older_evidence: Int? = if seen.bad_while_open.is_empty() { none } else { unit.incident() }

  opened = incidents.open(edit tx, tree, name, watch.spells_of(seen.findings))
  unit.latest_incident = opened.last() else unit.latest_incident
  units.save(edit tx, tree, name, unit, has_new_frame: seen.added > 0)
  Recorded { added: seen.added, opened, older_evidence }
}

// Adds the frames to the unit's history, and returns what they show.
fn judge(edit tx: Tx, tree: LockedTree, edit unit: SavedUnit, frames: [Frame]) -> Observation {
  standing = incidents.standing(edit tx, unit.latest_incident)
  gaps = match standing {
    :recovered(run) => incidents.fill_gaps(edit tx, tree, unit.incident(), run, frames)
    :clear | :rogue => Set()
  }

  watch.observe(edit unit.history.value, tree.rule, standing, frames, gaps)
}

// Saves what was seen of the incident that the unit already had: its new bad frames, and the
// findings from before the first trip.
fn update_older_incident(edit tx: Tx, tree: LockedTree, unit: SavedUnit, seen: Observation) {
  if not seen.bad_while_open.is_empty() {
    incidents.add_bad_frames(edit tx, tree, unit.incident(), seen.bad_while_open)
  }

  for finding in seen.findings {
    match finding {
      :tripped(_) => break
      :recovered(recovery) => incidents.save_recovery(edit tx, tree, unit.incident(), recovery)
      :recovery_undone => incidents.undo_recovery(edit tx, tree, unit.incident())
    }
  }
}
