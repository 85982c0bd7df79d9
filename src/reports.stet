// Collectors' uploads of burst-timing reports.
import error
import json { Json }
import sql { Row }
import server/db { Tx }
import server/http
import server/verbs { Verbs }
import ./access
import ./history { Frame, History, Offset, Sequence }
import ./names { Name }
import ./rule { Rule }

const max_reports = 10_000

// No PON standard has more ONU ids than this on one port.
const max_units = 1_024

pub fn add_routes(edit router: http.Router<Text>) {
  // Frames count once however often they're sent, so a retry needs no idempotency key.
  router.with(http.Options { caller_kinds: ["device"], max_body: 4 << 20 }, group => {
    group.change("POST /reports", upload, key: :ignored)
  })
}

data Report is Json { unit: Name, sequence: Sequence, offset_ns: Offset }
type Reports = List<Report> where it.size <= max_reports, "can't have over 10,000 reports"
data Upload is Json { port: Name, reports: Reports }

// `ignored` counts repeats, and frames from before those that a unit's history still has.
data Receipt is Json { added: Int, ignored: Int }

data Tree is Row { id: Int, rule: Rule }

fn upload(caller: http.SignedIn<Text>, edit tx: Tx, sent: Upload) -> Receipt {
  trees = access.trees_of(access.admit_collector(edit tx, caller))
  by_unit = sent.reports.group_by(report => copy report.unit)
  error.check(by_unit.size <= max_units, "An upload can't name over {max_units} units.")

  tree = tx.one<Tree>("select * from {trees} where port = {sent.port} for update")
    else fail error.not_found("This terminal has no tree on that port.")

  var added = 0
  for unit, reports in by_unit {
    frames = reports.map(report => Frame { sequence: report.sequence, offset_ns: report.offset_ns })
    added += record_frames(edit tx, tree, unit, frames)
  }

  Receipt { added, ignored: sent.reports.size - added }
}

// Returns how many of the frames were new. The tree has to be locked.
fn record_frames(edit tx: Tx, tree: Tree, unit: Str, frames: [Frame]) -> Int {
  saved = tx.one<json.AsText<History>>(
    "select history from {access.units()} where tree_id = {tree.id} and name = {unit}"
  )

  var held = saved?.value else History()
  added = held.add_all(frames)
  held.keep_last(tree.rule.m)
  tx.execute("""
    insert into {access.units()} (tree_id, name, history, reported_at)
    values ({tree.id}, {unit}, {json.AsText(held)}, now())
    on conflict (tree_id, name) do update
    set history = excluded.history, reported_at = excluded.reported_at
    """)

  added
}
