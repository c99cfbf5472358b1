// What the screens show of the runs.
import time { Date }
import server/backend { Now, User }
import ./planning { RunPlan }
import ./state { State }
import ./timetable { Span }

pub type RunStatus = queued | drying | finished

pub data ShownRun { key number: Int, status: RunStatus, plan: RunPlan, load: Int, span: Span }

// `runs` has the one that's drying, if any, and then the queue.
pub data Board { today: Date, runs: List<ShownRun> }

export query current(_: User, db: State, now: Now) -> Board {
  today = db.today(now)
  runs = timetable.spans(db, today).map((number, span) => shown_run(db, number, span))
  Board { today, runs }
}

fn shown_run(db: State, number: Int, span: Span) -> ShownRun {
  run = db.run(number)
  status: RunStatus = match run.stage {
    :queued => :queued
    :drying(_, _) => :drying
    :finished(_, _) => :finished
  }

  ShownRun { number, status, plan: RunPlan(run), load: run.load, span }
}
