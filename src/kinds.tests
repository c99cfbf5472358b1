import test_tabs { css }
import server/scenarios
import ./helpers { adding, changing_kind, joined, pine, set_up_kiln, signed_in }
import ./lots
import ./main { play }

test "the kiln master adds kinds, which a buyer sees by name" with scenarios, test_tabs {
  play(() => {
    tab = signed_in("admin").open_tab("/kinds")
    expect tab.is_visible("The kiln master hasn't added any kinds yet.")
    for (name, days) in [("Pine", "7"), ("ash", "14")] {
      tab.click("Add a kind")
      tab.type("Name", name)
      tab.type("Days in the kiln", days)
      tab.click("Save")
    }

    buyer = joined("ann").open_tab("/kinds")
    expect buyer.texts(css("tbody td")).filter(it => it != "") == ["ash", "14", "Pine", "7"]
    expect not buyer.is_visible("Add a kind")
  })
}

test "a buyer can't add a kind, and nobody can add the same one twice" with scenarios {
  play(() => {
    (master, adding) = (signed_in("admin"), Server.kinds.add("Épicéa", 9))
    expect joined("ann").send(adding) fails e and e.kind is :forbidden
    master.send(adding)
    expect master.send(Server.kinds.add(" épicéa", 8)) fails e
      and e.message == "There's already a kind of board with that name."
  })
}

test "a kind can't be given another's name" with scenarios {
  play(() => {
    expect set_up_kiln(runs: 0).send(changing_kind(pine, name: "oak")) fails e
      and e.message == "There's already a kind of board with that name."
  })
}

test "a kind that's no longer offered takes no new lots, but an old one can move" with scenarios {
  play(() => {
    (master, ann) = (set_up_kiln(runs: 2), joined("ann"))
    lot = ann.send(adding(1, pine, 1, "12-01"))
    _ = master.send(changing_kind(pine, is_offered: false))
    expect ann.send(adding(1, pine, 1, "12-01")) fails e
      and e.message == "The kiln master no longer takes Pine."
    ann.send(Server.lots.move_to(lot, 2))
  })
}
