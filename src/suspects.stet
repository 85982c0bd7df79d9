// Guesses which unit caused a storm, by ranking units by their worst offsets.
import json { Json }
import sql { Row }
import server/db { Tx }
import ./access { Incidents, LockedTree }

const max_suspects = 5

// The culprit may have tripped long before its neighbors, so these incidents count as well as the
// storm's own.
pub fn add_evidence(edit tx: Tx, tree: LockedTree, storm_id: Int, incident_ids: [Int]) {
  tx.execute("""
    insert into {access.older_evidence_for(tree)} (storm_id, incident_id)
    select {storm_id}::bigint, incident.id from {access.incidents()}
    where incident.id = any({incident_ids}) and incident.storm_id is distinct from {storm_id}
    on conflict do nothing
    """)
}

// A unit, with its worst offset and the oldest incident that has one of that size.
pub data Suspect { unit: Text, offset_ns: Int, incident_id: Int }
pub Suspect is Json, Row

pub fn of_storm(edit tx: Tx, storm_id: Int) -> List<Suspect> {
  // With an array, each side of the `or` can use an index.
  evidence = access.incidents().where("""
    storm_id = {storm_id} or id = any(array(
      select older_evidence.incident_id from {access.older_evidence()}
      where older_evidence.storm_id = {storm_id}))
    """)

  rank(edit tx, evidence, max_suspects).map(ranked => copy ranked.worst)
}

// A unit's worst offset among some incidents, and how many of those are its own.
pub data RankedUnit { worst: Suspect, incidents: Int }
RankedUnit is Row

// Returns the first of these incidents' units. A storm has no limit on its incidents, so the
// database does the sorting. An incident's `worst_frames` are saved worst first.
pub fn rank(edit tx: Tx, incidents: sql.Rows<Incidents>, limit: Int) -> List<RankedUnit> {
  tx.all<RankedUnit>("""
    select * from (
      select distinct on (unit) *, count(*) over (partition by unit) as incidents from (
        select unit collate "C" as unit, id as incident_id,
          (worst_frames -> 0 ->> 'offset_ns')::bigint as offset_ns
        from {incidents}) as each_incident
      order by unit, abs(offset_ns) desc, incident_id) as each_unit
    order by abs(offset_ns) desc, unit limit {limit}
    """)
}
