// A server wrote test/old_data before lots kept their days of joining, and runs their least days.
// Ann had created her own account, and has a lot of 28-day oak in each of three runs. Run 1 has
// finished, and run 3 is queued. Run 2 started on January 1, and was lengthened to 35 days.
import calls { Edit, Seen }
import test_tabs { css }
import server/scenarios { kill, start }
import ./board
import ./calendar { RoutineDetails }
import ./helpers { loading_list, on, revising, runs_seen_by, setting_routine, signed_in }
import ./main { play_with_files }
import ./people
import ./recording { FinishDate }

with scenarios

const first_log: [u8] = embed "../test/old_data/state.0"
const second_log: [u8] = embed "../test/old_data/state.1"
const log_end: [u8] = embed "../test/old_data/state.end"

fn play_on_old_data(scene: fn()) {
  play_with_files(
    [("data/state.0", first_log), ("data/state.1", second_log), ("data/state.end", log_end)],
    scene,
  )
}

test "old accounts, runs and lots are all still there" {
  play_on_old_data(() => {
    master = signed_in("admin")
    expect master.send(Server.people.list()).any(it => it.name == "Ann" and not it.is_disabled)
    expect runs_seen_by(master) == ["2: 2/20 01-01 03-01", "3: 2/20 03-01 03-29"]
    expect master.send(Server.board.history()).map(run => (run.number, run.days)) == [(1, 28)]
  })
}

test "old data has an untouched calendar, and its runs follow a change to that" {
  play_on_old_data(() => {
    master = signed_in("admin")
    seen = master.send(Server.calendar.current())
    expect seen.routine == RoutineDetails { weekdays: [1, 2, 3, 4, 5, 6, 7], changeover: 0 }
    expect seen.closures.is_empty()
    _ = master.send(setting_routine(master, [1, 2, 3, 4, 5], 2))
    expect runs_seen_by(master) == ["2: 2/20 01-01 03-01", "3: 2/20 03-03 03-31"]
  })
}

test "a lot with no known day of joining shows none, and isn't asked about" with test_tabs {
  play_on_old_data(() => {
    master = signed_in("admin")
    tab = master.open_tab("/runs/3")
    expect tab.is_visible("2 × Oak") and tab.count(css(".joined")) == 0
    master.send(Server.recording.finish(2, on("01-02")))
    master.send(Server.recording.start(Seen.of(loading_list(master, 3)), "", on("01-02")))
  })
}

test "a run that was already drying keeps the length that it had as its least" {
  play_on_old_data(() => {
    master = signed_in("admin")
    _ = master.send(revising(2, ("01-01", "02-05"), due_on: "03-20"))
    kill()
    start([])
    expect master.send(revising(2, ("01-01", "03-20"), due_on: "02-04")) fails e
      and e.message == "Run 2 needs 35 days, so it can't be due before Feb 5, 2027."
    _ = master.send(revising(2, ("01-01", "03-20"), due_on: "02-05"))
  })
}

test "an old finish can't be corrected once the next run has started" {
  play_on_old_data(() => {
    master = signed_in("admin")
    finish = FinishDate { finished_on: master.send(Server.board.one_run(1)).span.ready }
    expect master.send(Server.recording.correctable_run()) is none
    expect master.send(Server.recording.correct_finish(1, "", Edit.of(finish, finish))) fails e
      and e.message.starts_with("Another run has started since")
  })
}
