import server/scenarios
import ./account { joined }
import ./helpers { adding, oak, on, pine, set_up_kiln }
import ./main { play }

with scenarios

test "only a lot's buyer and the kiln master see whose it is, and what it's for" {
  play(() => {
    (master, ann, bo) = (set_up_kiln(runs: 1), joined("ann"), joined("bo"))
    _ = ann.send(adding(1, pine, 2, "12-01", job: "Shelves"))
    _ = bo.send(adding(1, oak, 3, "12-01", job: "Table"))
    owners = [copy ann, copy master].map(person => {
      person.send(Server.board.current()).runs[0].lots.map(lot => "{lot.buyer}/{lot.job}").join(" ")
    })

    expect owners == ["ann/Shelves /", "ann/Shelves bo/Table"]
    expect bo.send(Server.board.lots(false)).map(lot => lot.number) == [2]
    expect master.send(Server.board.lots(false)).map(lot => lot.number) == [1, 2]

    shelves = copy ann.send(Server.board.lots(false))[0]
    expect shelves.ready_on == on("03-29")
      and shelves.days_pushed_back == 21
      and shelves.days_late == 0
  })
}
