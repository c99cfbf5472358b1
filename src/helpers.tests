// What the scenes share. Each scene starts on Monday, March 1, 2027.
import time { Date }
import server/scenarios { TestClient }
import ./board

// Takes a month and a day of 2027, as in "03-15".
pub fn on(month_and_day: Str) -> Date {
  Date.parse("2027-{month_and_day}") else panic("not a date")
}

// A line for each unfinished run, with its load and its days in the kiln.
pub fn runs_seen_by(person: TestClient) -> List<Text> {
  person.send(Server.board.current()).runs.map(run => {
    "{run.number}: {run.load}/{run.plan.capacity} {run.span.start} {run.span.ready}".replace(
      "2027-",
      "",
    )
  })
}
