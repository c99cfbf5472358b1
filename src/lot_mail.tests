import server/scenarios { Checkpoint, checkpoint, wait }
import ./helpers { People, busy_kiln, on }
import ./lots
import ./main { play }
import ./planning
import ./recording

pub fn mail_to(name: Str, since: Checkpoint) -> List<Text> {
  wait(10s)
  since.outgoing_calls("MAIL {name}@example.com").map(call => Text(call.body.cut('.').0)).sorted()
}

test "a buyer is mailed when their lot is made late, taken out or dried" with scenarios {
  play(() => {
    master = busy_kiln().master
    since = checkpoint()
    expect master.send(Server.planning.reorder([2, 3, 4], [3, 4, 2], "")) fails _
    expect mail_to("ann", since).is_empty()

    master.send(Server.planning.reorder([2, 3, 4], [3, 4, 2], "Lot 3 would be 9 days late."))
    master.send(Server.lots.take_out(5, 3, "It never arrived."))
    master.send(Server.recording.finish(1, on("03-01")))
    expect mail_to("ann", since) == ["Lot 1 is dry", "Lot 3 will miss its date"]
    expect mail_to("bo", since) == ["Lot 2 is dry", "Lot 5 was taken out of its run"]
  })
}
