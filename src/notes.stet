// Staff's notes on incidents. A note can be added at any time, and is never changed.
import error
import json { Json }
import sql { Row }
import server/db { Page, Tx }
import server/http { Created }
import server/owned
import server/row
import server/row_ids { Id }
import server/verbs { Verbs }
import ./access { Notes, Person }

pub fn add_routes(edit router: http.Router<Text>) {
  router.query("GET /incidents/:id/notes", list_notes)
  router.change("POST /incidents/:id/notes", add_note)
}

data Note is Json, Row { id: Id<Notes>, author: Text, text: Text, written_at: Moment }

fn list_notes(_: Person, edit tx: Tx, id: Int, paging: owned.Wanted<100>) -> Page<Note> {
  incident_id = find_incident(edit tx, id)
  tx.page<Note>(access.notes().where("incident_id = {incident_id}"), "id", paging.page())
}

type NoteText = Text
  where not it.is_blank() and it.char_count() <= 10_000, "must have 1 to 10,000 characters"

data NewNote is Json { text: NoteText }

fn add_note(person: Person, edit tx: Tx, id: Int, new: NewNote) -> Created<Note> {
  incident_id = find_incident(edit tx, id)
  author = access.name_of(edit tx, person)
  Created(row.required(tx.execute_one<Note>("""
    insert into {access.notes()} (incident_id, author, text, written_at)
    values ({incident_id}, {author}, {new.text}, now()) returning *
    """)))
}

fn find_incident(edit tx: Tx, id: Int) -> Int {
  error.found(tx.one<Int>("select id from {access.incidents()} where id = {id}"))
}
