import server/scenarios { wait }
import ./helpers { adding, joined, oak, on, pine, set_up_kiln }
import ./lots
import ./main { play }

with scenarios

test "only a lot's buyer and the kiln master see whose it is, and what it's for" {
  play(() => {
    (master, ann, bo) = (set_up_kiln(runs: 1), joined("ann"), joined("bo"))
    _ = ann.send(adding(1, pine, 2, "12-01", job: "Shelves"))
    _ = bo.send(adding(1, oak, 3, "12-01", job: "Table"))
    owners = [copy ann, copy master].map(person => {
      person.send(Server.board.current()).runs[0].lots.map(lot => "{lot.buyer}/{lot.job}").join(" ")
    })

    expect owners == ["ann/Shelves /", "ann/Shelves bo/Table"]
    expect bo.send(Server.board.lot_list(false)).map(lot => lot.number) == [2]
    expect master.send(Server.board.lot_list(false)).map(lot => lot.number) == [1, 2]

    shelves = copy ann.send(Server.board.lot_list(false))[0]
    expect shelves.ready_on == on("03-29")
      and shelves.days_pushed_back == 21
      and shelves.days_late == 0
  })
}

test "a lot that's left without a run past its date drops off the kiln master's list" {
  play(() => {
    (master, ann) = (set_up_kiln(runs: 1), joined("ann"))
    lot = ann.send(adding(1, pine, 2, "03-08"))
    master.send(Server.lots.take_out(lot, 1, "It never arrived."))
    wait(24h * 7)
    expect master.send(Server.board.lot_list(false)).size == 1
    wait(24h)
    expect master.send(Server.board.lot_list(false)).is_empty()
    expect ann.send(Server.board.lot_list(false)).size == 1
    ann.send(Server.lots.withdraw(lot))
  })
}
