import time
import server/scenarios { TestClient, checkpoint, wait }
import ./board
import ./helpers {
  adding, busy_kiln, changing_kind, joined, mail_to, oak, on, pine, starting, weekday_kiln,
}
import ./lots
import ./main { play }
import ./planning
import ./recording

test "a buyer is mailed when their lot is made late, taken out or dried" with scenarios {
  play(() => {
    master = busy_kiln().master
    since = checkpoint()
    expect master.send(Server.planning.reorder([2, 3, 4], [3, 4, 2], "")) fails _
    expect mail_to("ann", since).is_empty()

    master.send(Server.planning.reorder([2, 3, 4], [3, 4, 2], "Lot 3 would be 9 days late."))
    master.send(Server.lots.take_out(5, 3, "It never arrived."))
    master.send(Server.recording.finish(1, on("03-01")))
    expect mail_to("ann", since) == ["Lot 1 is dry", "Lot 3 will miss its date"]
    expect mail_to("bo", since) == ["Lot 2 is dry", "Lot 5 was taken out of its run"]
  })
}

// Ann's lot 1 of oak and lot 2 of pine go in on March 1. Returns the kiln master.
fn start_oak_and_pine() -> TestClient {
  (master, ann) = (weekday_kiln([]), joined("ann"))
  for kind in [oak, pine] { _ = ann.send(adding(1, kind, 1, "12-01")) }
  master.send(starting(master, 1))
  master
}

test "a lot is only called dry if its recorded days are as many as its kind needs" with scenarios {
  play(() => {
    (today, finished_on, oak_news, pine_news) = each(
      ("03-03", "03-03", "came out early", "came out early"),
      ("03-08", "03-08", "came out early", "is dry"),
      ("03-30", "03-29", "is dry", "is dry"),
      ("03-30", "03-28", "came out early", "is dry"),
      ("03-30", "03-26", "came out early", "is dry"),
    )

    (master, since) = (start_oak_and_pine(), checkpoint())
    wait(24h * time.days_between(on("03-01"), on(today)))
    master.send(Server.recording.finish(1, on(finished_on)))
    expect mail_to("ann", since) == ["Lot 1 {oak_news}", "Lot 2 {pine_news}"]
    expect master.send(Server.board.history()).map(run => run.span.ready) == [on(finished_on)]
    for mail in since.outgoing_calls("MAIL ann@example.com") {
      expect mail.body.contains("Ask the kiln master whether it's dry.")
        == mail.body.contains("came out early")
    }
  })
}

test "the mail goes by the drying days as they are when the finish is recorded" with scenarios {
  play(() => {
    (master, since) = (start_oak_and_pine(), checkpoint())
    for (kind, days) in [(oak, 7), (pine, 8)] { _ = master.send(changing_kind(kind, days: days)) }
    wait(24h * 7)
    master.send(Server.recording.finish(1, on("03-08")))
    expect mail_to("ann", since) == ["Lot 1 is dry", "Lot 2 came out early"]
  })
}
