// Closing many incidents by one request, as marking a unit and closing a storm do.
import sql
import server/scenarios
import server/test_db
import ./database
import ./desk { unplug, upload_reports, with_storms }

with scenarios

test "`left` only counts the unit's or the storm's own incidents" {
  with_storms(at => {
    var frames = List<(Str, Int, Int)>()
    for unit in ["a", "b"] {
      frames += [(unit, 1, 500), (unit, 2, 500), (unit, 3, 0), (unit, 4, 0), (unit, 5, 0)]
    }

    _ = upload_reports(at.collector, frames)
    expect unplug(at.staff, "a").body == `{"closed":1,"left":0}`
    expect at.staff.get("/incidents/2").text_at("status") == "recovered"
    expect at.staff.post("/storms/1/close", "").body == `{"closed":1,"open":0,"left":0}`
  })
}

// Storm 1 has unit a's incidents on tree 1, of which 100,003 are recovered and the oldest is open.
// Among them are some that are closed, another unit's or another tree's. The newest is saved first.
const crowd: Sql = `
  insert into terminal (name) values ('olt-1');
  insert into tree (terminal_id, port, tolerance_ns, n, m, mailing_list)
  select 1, port, 100, 1, 1, array['noc@example.com'] from unnest(array['0/1', '0/2']) as port;
  insert into unit (tree_id, name, history, reported_at) values (1, 'a', '{}', now());
  insert into storm (tree_id, began_at, newest_opened_at)
  values (1, now(), now()), (1, now(), now()), (2, now(), now());
  insert into incident (id, tree_id, unit, storm_id, alert_id, status, opened_at, tolerance_ns, n, m,
    tripped_from, tripped_through, bad_frames, worst_frames,
    recovered_at, recovered_from, recovered_through, closed_at, closed_by)
  select id, case kind when 2 then 2 else 1 end, case kind when 1 then 'b' else 'a' end,
    case kind when 1 then 2 when 2 then 3 else 1 end, 1,
    case when id = 1 then 'open' when kind = 3 then 'closed' else 'recovered' end,
    now(), 100, 1, 1, 1, 1, 1, '[{"sequence":1,"offset_ns":500}]',
    case when id > 1 then now() end, case when id > 1 then 2 end, case when id > 1 then 2 end,
    case kind when 3 then now() end, case kind when 3 then 'earlier' end
  from generate_series(100304, 1, -1) as id, lateral (select (id + 500) % 1000 as kind) as kinds
  `

test "a request closes the oldest 100,000 of its recovered incidents, and no others" {
  set_time_limit(120s)
  (path, body) = each(("/trees/1/unplug", `{"unit":"a"}`), ("/storms/1/close", ""))
  desk.with_server_on(database.Migrations.steps, [crowd], () => {
    root = desk.logged_in("root")
    for (closed, left) in [(100_000, 3), (3, 0), (0, 0)] {
      reply = root.post(path, body)
      expect (reply.int_at("closed"), reply.int_at("left")) == (closed, left)
      expect test_db.rows("""
        select id from incident where storm_id = 1 and status = 'recovered' order by id
        """)
          .map(found => found[0] else "")
        == ["100302", "100303", "100304"][..left]
    }

    expect test_db.rows("""
      select concat_ws(' ', storm_id, status, closed_by, count(*)) from incident
      group by storm_id, status, closed_by order by 1
      """)
        .map(found => found[0] else "")
      == [
        "1 closed earlier 100",
        "1 closed root 100003",
        "1 open 1",
        "2 recovered 100",
        "3 recovered 100",
      ]
  })
}
