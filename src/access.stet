// Who may see and do what. An export that takes `Staff` is for the kiln master alone. The others
// get their rows from these functions, and don't test the user themselves.
import calls
import server/backend { User }
import ./records { Run }
import ./roles { Role }
import ./state { State }

pub fn is_master(user: User) -> Bool { user.role >= Role.master.rank() }

// Returns a run that can still be changed. The caller's screen may be from before it started.
pub fn queued_run(db: State, number: Int) -> Run {
  run = db.runs.get(number) else fail calls.not_found("Run {number} isn't in the queue any more.")
  if run.stage is not :queued {
    fail calls.invalid(
      "Run {number} has already started, so nothing can go in, come out or change."
    )
  }

  run
}
