// The whole server against a plain model of README.md and NOTES.md, which shares no code with it.
// This covers what the proofs don't see: the statements that save each finding and read it back.
import json { Json }
import random
import server/scenarios { Checkpoint, becomes_true, checkpoint, move_clock, wait }
import ./desk { Desk, units_of, with_desk }

with scenarios

data Rule is Json { tolerance_ns: Int, n: Int, m: Int }
data Frame is Json { sequence: Int, offset_ns: Int }
data Report is Json { unit: Text, sequence: Int, offset_ns: Int }
data Upload is Json { port: Text, boot: Int?, reports: List<Report> }
data Receipt is Json { added: Int = 0, ignored: Int = 0, opened: List<Int> = [] }
type Status = open | recovered | closed

// In the model, `worst_frames` has every bad frame that counts, and `shown` picks the five worst.
data Incident is Json {
  tree_id: Int,
  storm_id: Int? = none,
  unit: Text,
  unplugged: Bool = false,
  rule: Rule,
  status: Status = :open,
  tripped_from: Int,
  tripped_through: Int,
  bad_frames: Int,
  worst_frames: List<Frame>,
  recovered_from: Int? = none,
  recovered_through: Int? = none,
}

// `reported` has every number of this numbering, even those of frames that were ignored. `latest`
// is a position among the model's incidents.
type Unit {
  frames: List<Frame> = [],
  forgotten_through: Int = -1,
  reported: Set<Int> = Set(),
  latest: Int? = none,
}

// `heard` has the units that the tree's latest upload added a frame to. `marks` says who marked
// each unit that's unplugged.
type Tree {
  rule: Rule = Rule { tolerance_ns: 100, n: 2, m: 3 },
  boot: Int = 0,
  storm_seconds: Int = 0,
  storm_id: Int? = none,
  units: Map<Text, Unit> = Map(),
  heard: Set<Text> = Set(),
  marks: Map<Text, Text> = Map(),
}

// `evidence` and `waiting` hold incidents' ids. Those that are waiting are in the untried mail.
type Storm {
  tree_id: Int,
  seconds: Int,
  newest_at: Int = 0,
  evidence: Set<Int> = Set(),
  waiting: List<Int> = [],
  last_tried_at: Int? = none,
}

// The id of a tree, an incident or a storm is one more than its position. `now` is in seconds.
type Model {
  trees: List<Tree> = [Tree {}, Tree {}],
  incidents: List<Incident> = [],
  storms: List<Storm> = [],
  now: Int = 0,
}

// Returns none if the upload is refused.
fn Model.upload(edit self, tree_id: Int, sent: Upload) -> Receipt? {
  @trees[tree_id - 1].heard = Set()
  if sent.boot is some(boot) {
    if boot < @trees[tree_id - 1].boot { return none }
    if boot > @trees[tree_id - 1].boot { @forget(tree_id) }
    @trees[tree_id - 1].boot = boot
  }

  bad_counts = @incidents.map(incident => incident.worst_frames.size)
  var receipt = Receipt {}
  for name, of_unit in sent.reports.group_by(report => copy report.unit) {
    var unit = copy @trees[tree_id - 1].units.get_or_insert(name, Unit {})
    rule = @trees[tree_id - 1].rule
    was_latest = unit.frames.last()?.sequence else -1
    (run_from, run_through) = @run_of(unit) else (0, -1)
    for report in of_unit.sorted_by(it => it.sequence) {
      is_repeat = unit.reported.has(report.sequence)
      unit.reported.add(report.sequence)
      is_too_late = report.sequence <= unit.forgotten_through
      is_bad = report.offset_ns.abs() > rule.tolerance_ns
      spoils_run = is_bad and run_from <= report.sequence <= run_through
      if is_repeat or (is_too_late and not spoils_run) {
        receipt.ignored += 1
        continue
      }

      receipt.added += 1
      @trees[tree_id - 1].heard.add(name)
      _ = @trees[tree_id - 1].marks.swap_remove(name)
      frame = Frame { sequence: report.sequence, offset_ns: report.offset_ns }
      if not is_too_late { unit.frames.push(frame) }
      if unit.latest is some(at) {
        if spoils_run { @incidents[at].undo_recovery() }
        if is_bad and frame.sequence < was_latest and @incidents[at].status is :open {
          @incidents[at].worst_frames.push(frame)
        }
      }
    }

    unit.frames.sort_by(frame => frame.sequence)
    bad = unit.frames.filter(frame => frame.offset_ns.abs() > rule.tolerance_ns)
    for i, frame in unit.frames {
      if frame.sequence < was_latest { continue }
      window = unit.frames[..i + 1].last_items(rule.m)
      bad_frames = window.count(held => bad.has(held))
      if unit.latest is some(at) and @incidents[at].status is :open {
        if frame.sequence > was_latest and bad.has(frame) {
          @incidents[at].worst_frames.push(frame)
        }

        if bad_frames == 0 and window.size == rule.m {
          @incidents[at].status = :recovered
          @incidents[at].recovered_from = window[0].sequence
          @incidents[at].recovered_through = frame.sequence
        }
      } else if bad_frames >= rule.n {
        (tripped_from, tripped_through) = (window[0].sequence, frame.sequence)
        unit.latest = @incidents.size
        @incidents.push(Incident {
          tree_id,
          unit: name,
          rule,
          tripped_from,
          tripped_through,
          bad_frames,
          worst_frames: window.filter(held => bad.has(held)),
        })

        receipt.opened.push(@incidents.size)
      }
    }

    while unit.frames.size > rule.m { unit.forgotten_through = unit.frames.remove(0).sequence }
    @trees[tree_id - 1].units[name] = unit
  }

  older = List.filled_by(bad_counts.size, i => i + 1)
  gained = older.filter(id => @incidents[id - 1].worst_frames.size > bad_counts[id - 1])
  @gather(tree_id, receipt.opened, gained)
  receipt
}

fn Model.gather(edit self, tree_id: Int, opened: [Int], gained: [Int]) {
  edit tree = @trees[tree_id - 1]
  if tree.storm_seconds == 0 or opened.is_empty() { return }
  id = match tree.storm_id {
    some(latest) if @now - @storms[latest - 1].newest_at < tree.storm_seconds => latest
    else => {
      @storms.push(Storm { tree_id, seconds: tree.storm_seconds })
      @storms.size
    }
  }

  tree.storm_id = id
  edit storm = @storms[id - 1]
  storm.newest_at = @now
  storm.evidence.extend(opened + gained)
  storm.waiting.extend(opened)
  for incident_id in opened { @incidents[incident_id - 1].storm_id = id }
}

data Suspect is Json { unit: Text, offset_ns: Int, incident_id: Int }

data ShownStorm is Json {
  tree_id: Int,
  open: Int,
  recovered: Int,
  closed: Int,
  suspects: List<Suspect>,
}

// Each of these incidents' units, worst first.
fn Model.ranked(self, ids: [Int]) -> List<Suspect> {
  var worst = Map<Text, Suspect>()
  for incident_id in ids.sorted() {
    incident = @incidents[incident_id - 1].shown()
    offset_ns = incident.worst_frames[0].offset_ns
    if offset_ns.abs() > (worst.get(incident.unit)?.offset_ns else 0).abs() {
      worst[incident.unit] = Suspect { unit: incident.unit, offset_ns, incident_id }
    }
  }

  worst.values().sorted_by(it => copy it.unit).sorted_by(it => -it.offset_ns.abs())
}

fn Model.suspects(self, id: Int) -> List<Suspect> {
  copy @ranked(@storms[id - 1].evidence.keys()).first_items(5)
}

fn Model.shown_storm(self, id: Int) -> ShownStorm {
  own = @incidents.filter(incident => incident.storm_id == id)
  ShownStorm {
    tree_id: @storms[id - 1].tree_id,
    open: own.count(incident => incident.status is :open),
    recovered: own.count(incident => incident.status is :recovered),
    closed: own.count(incident => incident.status is :closed),
    suspects: @suspects(id),
  }
}

// Closes the oldest 100,000 of these incidents that are recovered. Returns how many it closed, and
// how many are left.
fn Model.close_some(edit self, is_chosen: fn(Incident) -> Bool) -> (Int, Int) {
  var closed = 0
  for edit incident in @incidents {
    if is_chosen(incident) and incident.status is :recovered and closed < 100_000 {
      incident.status = :closed
      closed += 1
    }
  }

  (closed, @incidents.count(incident => is_chosen(incident) and incident.status is :recovered))
}

// Returns the body of the reply.
fn Model.close_storm(edit self, id: Int) -> Text {
  (closed, left) = @close_some(incident => incident.storm_id == id)
  json.object().put("closed", closed).put("open", @shown_storm(id).open).put("left", left).finish()
}

// Tries each storm's mail that's due. Returns each one's subject and indented lines.
fn Model.send_due(edit self) -> List<List<Text>> {
  var mails = List<List<Text>>()
  for at in 0..@storms.size {
    storm = copy @storms[at]
    is_early = storm.last_tried_at is some(tried_at) and @now < tried_at + storm.seconds
    if storm.waiting.is_empty() or is_early { continue }
    mails.push(@storm_mail(at + 1))
    @storms[at] = Storm { ..storm, waiting: [], last_tried_at: @now }
  }

  mails
}

fn Model.storm_mail(self, id: Int) -> List<Text> {
  (storm, suspects) = (@storms[id - 1], @suspects(id))
  if storm.waiting is [only] and suspects.map(it => copy it.unit) == [@incidents[only - 1].unit] {
    return @plain_mail(only)
  }

  var mail: List<Text> = [
    "Rogue ONU {suspects[0].unit} on olt-1 port 0/{storm.tree_id} (storm {id}, {storm.waiting.size} new)",
  ]

  for it in suspects {
    mail.push("  {it.unit}: {it.offset_ns} ns (incident {it.incident_id})")
  }

  for it in @ranked(storm.waiting) {
    count = storm.waiting.count(incident_id => @incidents[incident_id - 1].unit == it.unit)
    mail.push("  {it.unit}: {count.with_noun("incident")}, worst offset {it.offset_ns} ns")
  }

  mail
}

fn Model.plain_mail(self, id: Int) -> List<Text> {
  incident = @incidents[id - 1].shown()
  ["Rogue ONU {incident.unit} on olt-1 port 0/{incident.tree_id} (incident {id})"]
    + incident.worst_frames.map(frame => "  {frame.offset_ns} ns in frame {frame.sequence}")
}

// The first and last numbers of the run, if the unit's latest incident is recovered.
fn Model.run_of(self, unit: Unit) -> (Int, Int)? {
  incident = @incidents[try unit.latest]
  if incident.status is not :recovered { return none }
  (try incident.recovered_from, try incident.recovered_through)
}

fn Incident.undo_recovery(edit self) {
  self = Incident { ..self, status: :open, recovered_from: none, recovered_through: none }
}

fn Incident.shown(self) -> Incident {
  by_number = @worst_frames.sorted_by(frame => frame.sequence)
  by_size = by_number.sorted_by(frame => -frame.offset_ns.abs())
  Incident { ..self, worst_frames: copy by_size.first_items(5) }
}

// Returns the status of the reply.
fn Model.close(edit self, id: Int) -> Int {
  edit incident = @incidents.get(id - 1) else return 404
  if incident.status is :open { return 409 }
  incident.status = :closed
  204
}

// Returns the body of the reply, or none if it's refused.
fn Model.unplug(edit self, tree_id: Int, unit: Str, by: Str) -> Text? {
  if not @trees[tree_id - 1].units.has(unit) { return none }
  _ = @trees[tree_id - 1].marks.get_or_insert(unit, by)
  (closed, left) = @close_some(incident => incident.tree_id == tree_id and incident.unit == unit)
  json.object().put("closed", closed).put("left", left).finish()
}

fn Model.forget(edit self, tree_id: Int) {
  @trees[tree_id - 1].boot = 0
  for _, edit unit in @trees[tree_id - 1].units {
    is_open = unit.latest is some(at) and @incidents[at].status is :open
    unit = Unit { latest: if is_open { unit.latest } else { none } }
  }
}

fn incidents_at(at: Desk, path: Str) -> List<Incident> {
  json.decode<List<Incident>>(at.staff.get(path).json_at("items")).reversed()
}

fn expect_the_same(at: Desk, model: Model, tree_id: Int) {
  incidents = model.incidents.map(incident => {
    unplugged = model.trees[incident.tree_id - 1].marks.has(incident.unit)
    Incident { ..incident.shown(), unplugged }
  })

  expect incidents_at(at, "/incidents") == incidents
  expect incidents_at(at, "/incidents?unplugged=true") == incidents.filter(it => it.unplugged)
  for unit in units_of(at, tree_id) {
    expect unit.unplugged_by == model.trees[tree_id - 1].marks.get(unit.name)
  }

  storms = json.decode<List<ShownStorm>>(at.staff.get("/storms").json_at("items"))
  expect storms.reversed() == List.filled_by(model.storms.size, i => model.shown_storm(i + 1))
  expect at.staff.get("/trees/{tree_id}").int_at("boot") == model.trees[tree_id - 1].boot
  for name, unit in model.trees[tree_id - 1].units {
    expect at.staff.get("/trees/{tree_id}/units/{name}").json_at("frames")
      == json.encode(unit.frames)
  }
}

fn expect_the_same_upload(
  at: Desk,
  edit model: Model,
  tree_id: Int,
  sent: Upload,
  is_sent_twice: Bool,
) {
  before = units_of(at, tree_id)
  reply = at.collector.post("/reports", json.encode(sent))
  if model.upload(tree_id, sent) is some(receipt) {
    expect reply.body == json.encode(receipt)

    // It's safe to send again.
    if is_sent_twice {
      expect at.collector.post("/reports", json.encode(sent)).body
        == json.encode(Receipt { ignored: sent.reports.size })
    }
  } else {
    expect reply.status() == 409
  }

  moved = units_of(at, tree_id).filter(unit => not before.has(unit)).map(unit => copy unit.name)
  expect Set.of(moved) == model.trees[tree_id - 1].heard
}

fn expect_the_same_marking(at: Desk, edit model: Model, edit rng: random.Rng, tree_id: Int) {
  unit = ["a", "a", "b", "c"][rng.below(4)]
  (by, name) = if rng.below(2) == 0 { (copy at.staff, "sam") } else { (copy at.operator, "olga") }
  reply = desk.unplug(by, unit, tree_id)
  match model.unplug(tree_id, unit, name) {
    some(body) => expect reply.body == body
    none => expect reply.status() == 404
  }
}

fn some_offset(edit rng: random.Rng) -> Int {
  offsets = [0, 0, 0, 0, 0, 0, 0, 100, -100, 101, -250, 250, 900]
  offsets[rng.below(offsets.size)]
}

// The numbers overlap those of earlier uploads, so there are gaps, repeats and late frames.
fn some_reports(edit rng: random.Rng, lowest: Int) -> List<Report> {
  List.filled_by(rng.below(9), _ => Report {
    unit: if rng.below(4) == 0 { "b" } else { "a" },
    sequence: lowest + rng.below(12),
    offset_ns: some_offset(edit rng),
  })
}

// Reports from in and around each recovery's run, however long ago that was.
fn Model.late_reports(self, edit rng: random.Rng, tree_id: Int) -> List<Report> {
  var reports = List<Report>()
  for name, unit in @trees[tree_id - 1].units {
    (first, last) = @run_of(unit) else continue
    for _ in 0..rng.below(4) {
      sequence = max(first - 1 + rng.below(last - first + 3), 0)
      reports.push(Report { unit: name, sequence, offset_ns: some_offset(edit rng) })
    }
  }

  reports
}

test "uploads, closes, marks, new rules and forgetting agree with a plain model" (seed: u32) {
  set_time_limit(15m)
  with_desk(at => {
    // The two trees have units of the same names.
    expect desk.add_tree(at.operator, 1, "0/2").status() == 201
    since = checkpoint()
    var rng = random.new(seed), model = Model {}, lowest = [0, 0]
    for _ in 0..50 {
      tree_id = if rng.below(4) == 0 { 2 } else { 1 }
      match rng.below(16) {
        0 => {
          expect at.operator.delete("/trees/{tree_id}/frames").status() == 204
          model.forget(tree_id)
          lowest[tree_id - 1] = 0
        }
        1 | 2 => {
          m = 1 + rng.below(4)
          rule = Rule { tolerance_ns: 100 * (1 + rng.below(2)), n: 1 + rng.below(m), m }
          body = json.object().put("rule", rule).finish()
          expect at.operator.patch("/trees/{tree_id}", body).status() == 200
          model.trees[tree_id - 1].rule = rule
        }
        3 | 4 | 5 => {
          id = model.incidents.size + 1 - rng.below(4)
          expect at.staff.post("/incidents/{id}/close", "").status() == model.close(id)
        }
        else => {
          current = model.trees[tree_id - 1].boot
          boot: Int? = match rng.below(16) {
            0 => current + 1 + rng.below(2)
            1 => max(current - 1, 0)
            2..=8 => current
            else => none
          }

          if (boot else 0) > current { lowest[tree_id - 1] = 0 }
          reports =
            some_reports(edit rng, lowest[tree_id - 1]) + model.late_reports(edit rng, tree_id)
          sent = Upload { port: "0/{tree_id}", boot, reports }
          expect_the_same_upload(at, edit model, tree_id, sent, is_sent_twice: rng.below(4) == 0)
          lowest[tree_id - 1] += rng.below(5)
        }
      }

      expect_the_same(at, model, tree_id)
      if rng.below(5) == 0 {
        expect_the_same_marking(at, edit model, edit rng, tree_id)
        expect_the_same(at, model, tree_id)
      }
    }

    count = model.incidents.size
    expect becomes_true(
      1m,
      () => at.staff.get("/incidents?mail=sent").int_at("items.size") == count,
    )
    expect since.outgoing_calls("MAIL").size == count
  })
}

// Waits for the mails that are due, and expects no other.
fn expect_the_same_mail(edit model: Model, since: Checkpoint, opened_before: Int) {
  wait(700ms)
  var expected = model.send_due()
  for at in opened_before..model.incidents.size {
    if model.incidents[at].storm_id is none { expected.push(model.plain_mail(at + 1)) }
  }

  sent = since.outgoing_calls("MAIL").map(mail => {
    indented = mail.body.lines().filter(line => line.starts_with("  "))
    [mail.header("subject")] + indented.map(line => "{line}")
  })

  expect sent.sorted() == expected.sorted()
}

// The clock moves by 400 s at a time, and the model leaves out the minute or so that the steps take
// in all. No `storm_seconds` here is near enough to a multiple of 400 for that to matter.
test "storms, their suspects and their mails agree with the model" (seed: u32) {
  set_time_limit(15m)
  with_desk(at => {
    expect desk.add_tree(at.operator, 1, "0/2").status() == 201
    var rng = random.new(seed), model = Model {}, lowest = 0
    for step in 0..36 {
      (since, opened_before) = (checkpoint(), model.incidents.size)
      tree_id = if step == 1 or (step > 1 and rng.below(4) == 0) { 2 } else { 1 }
      match if step < 2 { 0 } else { rng.below(16) } {
        0 => {
          seconds = [0, 200, 600, 600, 1000][rng.below(5)]
          desk.set_storm_seconds(at, seconds, tree_id)
          edit tree = model.trees[tree_id - 1]
          if seconds != tree.storm_seconds { tree.storm_id = none }
          tree.storm_seconds = seconds
        }
        1 => {
          expect at.operator.delete("/trees/{tree_id}/frames").status() == 204
          model.forget(tree_id)
        }
        2 => if not model.storms.is_empty() {
          id = 1 + rng.below(model.storms.size)
          expect at.staff.post("/storms/{id}/close", "").body == model.close_storm(id)
        }
        3..=6 => {
          move_clock(400s)
          wait(2s)  // The server notices in this time.
          model.now += 400
        }
        else => {
          var reports = model.late_reports(edit rng, tree_id)
          for unit in ["a", "B", "c", "d", "e", "f", "g"] {
            if rng.below(2) == 0 { continue }
            reports += some_reports(edit rng, lowest).map(it => Report { ..it, unit })
          }

          sent = Upload { port: "0/{tree_id}", boot: none, reports }
          expect_the_same_upload(at, edit model, tree_id, sent, is_sent_twice: rng.below(4) == 0)
          lowest += 6
        }
      }

      if rng.below(5) == 0 { expect_the_same_marking(at, edit model, edit rng, tree_id) }
      expect_the_same_mail(edit model, since, opened_before)
      expect_the_same(at, model, tree_id)
    }
  })
}
