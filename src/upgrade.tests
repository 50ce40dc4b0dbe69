// Each scene has the saved rows put back into an earlier release's shape, and restarts on them.
import server/saved_state
import server/scenarios { checkpoint, kill, set_peer, start, stored_rows, wait }
import ./main { play_with }
import ./reminding
import ./state { State }
import ./temple {
  first_week, from_meera_to, mail_to, required, small_temple, start_of, wait_until,
  with_three_weeks_to_ask,
}

with scenarios

// Runs a scene in which `start(["OLD_ROWS=1"])` makes this edit before the server starts.
fn play_on_old_rows(make_old: fn(edit State), scene: fn()) {
  play_with(() => {
    if Env.get("OLD_ROWS") != "1" { return }
    with saved_state.Store = database.open(state.store_options) {
      database.change(rules.no_caller(), (db, _) => make_old(edit db))
    }
  }, scene)
}

fn keep_a_row_for_each_later_week(edit db: State) {
  for ((notice_id, _), duty) in db.duties.all().to_list() {
    if db.notices.get(notice_id)?.status is some(:staggered(first)) and duty.week > first {
      db.mailings.remove(notice_id)
      db.later_mailings.put((notice_id, duty.week), db.calendar.monday_morning(duty.week))
    }
  }
}

test "the later weeks that an earlier release was to mail are each mailed once, at 7" {
  play_on_old_rows(keep_a_row_for_each_later_week, () => {
    since = checkpoint()
    _ = with_three_weeks_to_ask()
    kill()
    start(["OLD_ROWS=1"])
    expect stored_rows("later_mailings").is_empty()
    for (ahead, before, after) in [(2, [1, 0, 0], [1, 1, 0]), (4, [1, 1, 0], [1, 1, 1])] {
      wait_until(start_of(first_week + ahead) + 7h - 1m)
      expect from_meera_to(["Bala", "Anu", "Devi"], since) == before
      wait(2m)
      expect from_meera_to(["Bala", "Anu", "Devi"], since) == after
      kill()
      start(["OLD_ROWS=0"])
    }
  })
}

fn mark_anus_reminder(edit db: State) {
  for key in db.reminders.all().keys() {
    if db.names.get(key.1) == "Anu" { _ = db.reminders.update(key, it => it.is_mailed = true) }
  }
}

test "a reminder that an earlier release marked isn't handed over again, but other mail is" {
  play_on_old_rows(mark_anus_reminder, () => {
    (temple, since) = (small_temple(), checkpoint())
    set_peer("smtp", :down)
    id = temple.meera.client.send(required([temple.kitchen], "Aprons"))
    expect temple.meera.client.send(Server.reminding.remind(id)) == 2
    wait(1m)
    kill()
    start(["OLD_ROWS=1"])
    set_peer("smtp", :drop)
    wait(24h)
    expect ["Anu", "Bala"].map(name => mail_to(name, since, subject: "A reminder").size) == [0, 1]
    expect from_meera_to(["Anu", "Bala"], since) == [2, 2]
    expect stored_rows("hand_overs").is_empty()
  })
}
