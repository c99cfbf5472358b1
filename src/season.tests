// Plays a random season at the kiln against the real server. After each step it looks for harm in
// what the screens would show, without knowing how the server works anything out.
import calls { Edit }
import random
import time { Date }
import server/scenarios { TestClient, wait }
import ./account { joined }
import ./board { Board, ShownLot }
import ./helpers { set_up_kiln, starting }
import ./lots { LotDetails }
import ./main { play }
import ./offers { Boards }
import ./planning { RunPlan }
import ./recording

test "nothing that a buyer does overfills a run or makes a lot late" (seed: u8) with scenarios {
  set_time_limit(10m)
  play(() => {
    (master, buyer) = (set_up_kiln(runs: 3), joined("ann"))
    var dice = random.new(u64(seed))
    for _ in 0..40 {
      rolls = List.filled_by(4, _ => dice.below(1000))
      before = master.send(Server.board.current())
      step = dice.below(10)
      match step {
        0..=3 => try_adding(buyer, before, rolls)
        4..=6 => try_changing(buyer, before, rolls)
        7 => wait(24h * (rolls[0] % 3 + 1))
        else => work_the_doors(master, before)
      }

      after = master.send(Server.board.current())
      check_is_possible(after)
      if step <= 6 { check_is_harmless(before, after) }
    }
  })
}

// The server does just what it offered to.
fn try_adding(buyer: TestClient, kiln: Board, rolls: [Int]) {
  boards = Boards {
    kind: rolls[0] % 3 + 1,
    bundles: rolls[1] % 5 + 1,
    needed_by: in_days(kiln, rolls[2]),
  }

  choices = buyer.send(Server.offers.for_new_lot(boards))
  offer = choices[rolls[3] % choices.size]
  call = Server.lots.add(offer.run, boards)
  if offer.refusal is some(reason) {
    expect buyer.send(call) fails e and e.message.ends_with(reason)
  } else {
    expect buyer.send(Server.board.one_lot(buyer.send(call))).ready_on == offer.ready_on
  }
}

fn try_changing(buyer: TestClient, kiln: Board, rolls: [Int]) {
  booked = lots_in(kiln)
  if booked.is_empty() { return }
  lot = booked[rolls[0] % booked.size]
  details = LotDetails { needed_by: lot.needed_by, job: "" }
  redated = LotDetails { ..details, needed_by: in_days(kiln, rolls[2]) }
  reply = match rolls[1] % 4 {
    0 => buyer.post_call(Server.lots.withdraw(lot.number))
    1 => buyer.post_call(Server.lots.change(lot.number, Edit.of(details, redated)))
    else =>
      buyer.post_call(Server.lots.move_to(lot.number, kiln.runs[rolls[3] % kiln.runs.size].number))
  }

  // A 500 would mean that only `State.rules` had stopped it, and the buyer wasn't told why.
  expect reply.status() < 500
}

fn work_the_doors(master: TestClient, kiln: Board) {
  first = kiln.runs[0]
  if first.status is :drying {
    master.send(Server.recording.finish(first.number, kiln.today))
    _ = master.send(Server.planning.add_run(RunPlan {
      capacity: 10,
      not_before: in_days(kiln, 30),
    }))
  } else if not first.lots.is_empty() {
    master.send(starting(master, first.number, "{kiln.today}".replace("2027-", "")))
  }
}

fn check_is_possible(kiln: Board) {
  for i, run in kiln.runs {
    expect run.lots.sum(lot => lot.bundles) == run.load <= run.plan.capacity
    expect run.lots.all(lot => lot.days <= run.days) and run.span.ready >= kiln.today
    if i > 0 { expect run.span.start >= kiln.runs[i - 1].span.ready }
  }
}

fn check_is_harmless(before: Board, after: Board) {
  if before.runs[0].status is :drying { expect after.runs[0] == before.runs[0] }
  was_late = Map.of(lots_in(before), lot => (lot.number, lot.days_late))
  for lot in lots_in(after) { expect lot.days_late <= (was_late.get(lot.number) else 0) }
}

fn lots_in(kiln: Board) -> List<ShownLot> { kiln.runs.flat_map(run => run.lots) }
fn in_days(kiln: Board, roll: Int) -> Date { kiln.today.plus_days(roll % 90) else never }
