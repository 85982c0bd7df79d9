// What a mail says, and to whom.
import smtp
import sql { Row }
import server/db { Tx }
import server/row
import ./access
import ./alerts { Alert }
import ./incidents { Incident }
import ./suspects { RankedUnit, Suspect }

// ## Reading the facts

// `first` is the mail's first incident, which outside a storm is its only one.
pub type Facts { first: Incident, storm: Summary?, mailing_list: List<Text> }

pub fn read_facts(edit tx: Tx, alert: Alert) -> Facts {
  first = row.required(incidents.find(edit tx, alert.id))
  mailing_list = row.required(
    tx.one<List<Text>>("select mailing_list from {access.trees()} where id = {first.tree_id}")
  )

  storm = alert.storm_id.map(storm_id => summarize(edit tx, storm_id, alert.id))
  Facts { first, storm, mailing_list }
}

// A storm's mail has a line for each of its incidents' units, up to this many.
const max_lines = 200

// What a storm's mail says. `incidents` counts those in the mail, and `units` has the units that
// get a line.
data Summary {
  storm_id: Int,
  suspects: List<Suspect>,
  incidents: Int,
  units: List<RankedUnit>,
  units_left: Int,
}

data Totals is Row { incidents: Int, units: Int }

fn summarize(edit tx: Tx, storm_id: Int, alert_id: Int) -> Summary {
  in_mail = access.incidents().where("{incidents.alert_id_sql} = {alert_id}")
  totals = row.required(
    tx.one<Totals>("select count(*) as incidents, count(distinct unit) as units from {in_mail}")
  )

  units = suspects.rank(edit tx, in_mail, max_lines)
  units_left = totals.units - units.size
  Summary {
    storm_id,
    suspects: suspects.of_storm(edit tx, storm_id),
    incidents: totals.incidents,
    units,
    units_left,
  }
}

// Whether the mail has one incident, whose unit is the only suspect. Every unit that has a line is
// part of the evidence, so a lone suspect is that unit.
fn Summary.is_one_incident(self) -> Bool { @incidents == 1 and @suspects.size == 1 }

// ## Putting them into words

pub fn compose(sender: smtp.Address, facts: Facts) -> smtp.Mail {
  to = facts.mailing_list.map(listed => {
    address =
      smtp.Address.parse(listed) else panic("a tree's addresses are checked as they're saved")
    smtp.Mailbox { name: "", address }
  })

  (subject, text) = match facts.storm {
    some(storm) if not storm.is_one_incident() => about_storm(storm, facts.first)
    else => about_incident(facts.first)
  }

  smtp.Mail {
    sender: smtp.Mailbox { name: "Rogue ONU Alert Desk", address: sender },
    to,
    subject,
    text,
  }
}

// Returns the subject and the text.
fn about_incident(incident: Incident) -> (Text, Text) {
  worst =
    incident.worst_frames.value.map(frame => "  {frame.offset_ns} ns in frame {frame.sequence}")
  (
    "Rogue ONU {incident.unit} on {incident.terminal} port {incident.port} (incident {incident.id})",
    """
      A unit is transmitting outside its window.

      Unit:     {incident.unit}
      Terminal: {incident.terminal}
      Port:     {incident.port}
      Incident: {incident.id}, opened at {incident.opened_at}

      Of its frames from {incident.tripped_from} to {incident.tripped_through}, {incident.bad_frames} were off by more than {incident.rule.tolerance_ns} ns.
      The tree's rule is {incident.rule.n} of the last {incident.rule.m}.

      Worst offsets:
      {worst.join("\n")}

      """,
  )
}

fn about_storm(storm: Summary, first: Incident) -> (Text, Text) {
  suspected = storm.suspects.map(suspect => {
    "  {suspect.unit}: {suspect.offset_ns} ns (incident {suspect.incident_id})"
  })

  var lines = storm.units.map(ranked => {
    count = counted(ranked.incidents, "incident", "incidents")
    "  {ranked.worst.unit}: {count}, worst offset {ranked.worst.offset_ns} ns"
  })

  if storm.units_left > 0 {
    lines.push("{counted(storm.units_left, "more unit is", "more units are")} left out.")
  }

  (
    "Rogue ONU {storm.suspects[0].unit} on {first.terminal} port {first.port} (storm {storm.storm_id}, {storm.incidents} new)",
    """
      This tree has a storm of incidents, which one rogue unit may have caused.

      Terminal: {first.terminal}
      Port:     {first.port}
      Storm:    {storm.storm_id}

      Suspects, as a guess from their worst offsets:
      {suspected.join("\n")}

      New in this mail:
      {lines.join("\n")}

      """,
  )
}

// Unlike `with_noun`, this has no commas, as the mail's other numbers have none.
fn counted(count: Int, singular: Str, plural: Str) -> Text {
  "{count} {if count == 1 { singular } else { plural }}"
}
