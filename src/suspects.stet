// Guesses which unit caused a storm, by ranking units by their worst offsets.
import json { Json }
import sql { Row }
import server/db { Tx }
import server/row
import ./access { Incidents, LockedTree }

const max_suspects = 5
const max_lines = 200

// The culprit may have tripped long before its neighbors, so these incidents count as well as the
// storm's own.
pub fn add_evidence(edit tx: Tx, tree: LockedTree, storm_id: Int, incident_ids: [Int]) {
  tx.execute("""
    insert into {access.older_evidence_for(tree)} (storm_id, incident_id)
    select {storm_id}::bigint, incident.id from {access.incidents()}
    where incident.id = any({incident_ids}) and incident.storm_id is distinct from {storm_id}
    on conflict do nothing
    """)
}

// A unit, with its worst offset and the oldest incident that has one of that size.
pub data Suspect { unit: Text, offset_ns: Int, incident_id: Int }
pub Suspect is Json, Row

pub fn of_storm(edit tx: Tx, storm_id: Int) -> List<Suspect> {
  // With an array, each side of the `or` can use an index.
  evidence = access.incidents().where("""
    storm_id = {storm_id} or id = any(array(
      select older_evidence.incident_id from {access.older_evidence()}
      where older_evidence.storm_id = {storm_id}))
    """)

  rank(edit tx, evidence, max_suspects).map(line => copy line.worst)
}

pub data Line { worst: Suspect, incidents: Int }
Line is Row

// What a storm's mail says. `lines` has the first of the units that its `incidents` belong to.
pub data Summary {
  storm_id: Int,
  suspects: List<Suspect>,
  incidents: Int,
  lines: List<Line>,
  units_left: Int,
}

data Totals is Row { incidents: Int, units: Int }

pub fn summarize(edit tx: Tx, storm_id: Int, alert_id: Int) -> Summary {
  in_mail = access.incidents().where("coalesce(alert_id, id) = {alert_id}")
  totals = row.required(
    tx.one<Totals>("select count(*) as incidents, count(distinct unit) as units from {in_mail}")
  )

  lines = rank(edit tx, in_mail, max_lines)
  units_left = totals.units - lines.size
  Summary {
    storm_id,
    suspects: of_storm(edit tx, storm_id),
    incidents: totals.incidents,
    lines,
    units_left,
  }
}

// Whether the mail has one incident, whose unit is the only suspect. Every unit that has a line is
// part of the evidence, so a lone suspect is that unit.
pub fn Summary.is_one_incident(self) -> Bool { @incidents == 1 and @suspects.size == 1 }

// Returns the first of these incidents' units. A storm has no limit on its incidents, so the
// database does the sorting. An incident's `worst_frames` are saved worst first.
fn rank(edit tx: Tx, incidents: sql.Rows<Incidents>, limit: Int) -> List<Line> {
  tx.all<Line>("""
    select * from (
      select distinct on (unit) *, count(*) over (partition by unit) as incidents from (
        select unit collate "C" as unit, id as incident_id,
          (worst_frames -> 0 ->> 'offset_ns')::bigint as offset_ns
        from {incidents}) as each_incident
      order by unit, abs(offset_ns) desc, incident_id) as each_unit
    order by abs(offset_ns) desc, unit limit {limit}
    """)
}
