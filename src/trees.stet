// Fiber trees. Each hangs from one port of a terminal, and has a rule and a mailing list.
import error
import json { Json }
import smtp
import sql { Row }
import server/db { Page, Tx }
import server/http { Created }
import server/owned
import server/row_ids { Id }
import server/verbs { Verbs }
import ./access { Operator, Person, Trees }
import ./names { Name }
import ./rule { Rule }
import ./storms { StormSeconds }

pub fn add_routes(edit router: http.Router<Text>) {
  router.read("GET /trees", list_trees)
  router.read("GET /trees/:id", show_tree)
  router.change("POST /trees", add_tree)
  router.change("PATCH /trees/:id", change_tree)
}

type Address = Text where smtp.Address.parse(it) is not none, "must be an email address"

// The whole list gets one mail, and a relay needn't take more than 100 recipients for that.
type MailingList = List<Address> where 1 <= it.size <= 100, "must have 1 to 100 addresses"

data Tree is Json, Row {
  id: Id<Trees>,
  terminal_id: Int,
  port: Text,
  rule: Rule,
  mailing_list: List<Text>,
  storm_seconds: StormSeconds,
  boot: Int,
}

fn list_trees(_: Person, paging: owned.Wanted<100>) -> Page<Tree> {
  db.page<Tree>(access.trees(), "id", paging.page())
}

fn show_tree(_: Person, id: Int) -> Tree {
  error.found(db.one<Tree>("select * from {access.trees()} where id = {id}"))
}

data NewTree is Json {
  terminal_id: Int,
  port: Name,
  rule: Rule,
  mailing_list: MailingList,
  storm_seconds: StormSeconds = 0,
}

fn add_tree(operator: Operator, edit tx: Tx, new: NewTree) -> Created<Tree> {
  terminal = tx.one<Int>("select id from {access.terminals()} where id = {new.terminal_id}")
    else fail error.not_found("There's no such terminal.")

  added = tx.execute_one<Tree>("""
    insert into {access.trees_for(operator)} (terminal_id, port, tolerance_ns, n, m, mailing_list,
      storm_seconds)
    values ({terminal}, {new.port}, {new.rule.tolerance_ns}, {new.rule.n}, {new.rule.m},
      {new.mailing_list}::text[], {new.storm_seconds})
    on conflict (terminal_id, port) do nothing returning *
    """)

  Created(added else fail error.conflict("That port has a tree.", code: "port_taken"))
}

data Policy is Json, Row { rule: Rule, mailing_list: MailingList, storm_seconds: StormSeconds }
data Editable is Row { id: Int, policy: Policy }

// A new rule applies to each unit from its next report.
fn change_tree(operator: Operator, edit tx: Tx, id: Int, patch: http.Patch<Policy>) -> Tree {
  trees = access.trees_for(operator)
  before = error.found(tx.find_for_update<Editable>(trees, id))
  policy = patch.applied_to(before.policy)
  if policy.storm_seconds != before.policy.storm_seconds {
    tree = access.lock_tree(edit tx, id)
    storms.end_latest(edit tx, tree)
  }

  tx.save(trees, before, Editable { id, policy })
  error.found(tx.find<Tree>(trees, id))
}
