// Proves that no query about runs or lots tells a buyer anything about another's job, or why their
// lot was taken out. Each function asks twice, with different notes on any one lot, and compares
// the replies or refusals. Nothing calls them. Add one for each new query.
part of board

import server/private_rows { Private }
import ./offers { Boards }
import ./records { LotNotes }
import ./roles { Role }

pub data Secret { lot: Int, notes: LotNotes }

// This doesn't ask access.stet, or a mistake there would change the rule along with the code.
fn with_secret(db: State, user: User, secret: Secret) -> State {
  claim looks_the_same(db, result, user)

  var other = copy db
  owner = db.notes.get(secret.lot)?.owner else return other
  if owner != user.id and user.role < Role.master.rank() {
    other.notes.put(secret.lot, Private(owner, secret.notes))
  }

  other
}

spec fn looks_the_same(db: State, other: State, user: User) -> Bool {
  identical(other, State { ..db, notes: other.notes }) and every number: Int {
    identical(access.owner_details(db, user, number), access.owner_details(other, user, number))
  }
}

proof fn lots_look_the_same(
  db: State,
  other: State,
  user: User,
  spans: Map<Int, Span>,
  rows: [(Int, Lot)],
) {
  require looks_the_same(db, other, user)
  claim if shown_lots(db, user, spans, rows) returns lots
      and shown_lots(other, user, spans, rows) returns other_lots {
    identical(lots, other_lots)
  }
}

proof fn runs_look_the_same(
  db: State,
  other: State,
  user: User,
  spans: Map<Int, Span>,
  number: Int,
) {
  require looks_the_same(db, other, user)
  claim if shown_run(db, user, spans, number) returns run
      and shown_run(other, user, spans, number) returns other_run {
    identical(run, other_run)
  }

  lots_look_the_same(db, other, user, spans, db.lots.all_with_key(it => it.run, number).to_list())
}

type Outcome<T, E> = replied(T) | refused(E)

fn outcome<T, E>(ask: fn() -> T fails E) -> Outcome<T, E> {
  :replied(ask() catch refusal { return :refused(refusal) })
}

pub fn current_hides(secret: Secret, user: User, db: State, now: Now) -> ProofOnly<Bool>
    fails nothing {
  claim result

  other = with_secret(db, user, secret)
  first = outcome(() => current(user, db, now))
  second = outcome(() => current(user, other, now))
  spans = timetable.spans(db, db.today(now))
  other_spans = timetable.spans(other, other.today(now))
  prove identical(spans, other_spans)
  prove every number: Int {
    if shown_run(db, user, spans, number) returns run
        and shown_run(other, user, spans, number) returns other_run {
      identical(run, other_run)
    }
  } by {
    runs_look_the_same(db, other, user, spans, number)
  }

  proof_only(identical(first, second))
}

pub fn history_hides(secret: Secret, user: User, db: State) -> ProofOnly<Bool> fails nothing {
  claim result

  other = with_secret(db, user, secret)
  first = outcome(() => history(user, db))
  second = outcome(() => history(user, other))
  spans = Map<Int, Span>()
  prove every number: Int {
    if shown_run(db, user, spans, number) returns run
        and shown_run(other, user, spans, number) returns other_run {
      identical(run, other_run)
    }
  } by {
    runs_look_the_same(db, other, user, spans, number)
  }

  proof_only(identical(first, second))
}

pub fn lot_list_hides(
  secret: Secret,
  user: User,
  db: State,
  now: Now,
  finished: Bool,
) -> ProofOnly<Bool> fails nothing {
  claim result

  other = with_secret(db, user, secret)
  first = outcome(() => lot_list(user, db, now, finished))
  second = outcome(() => lot_list(user, other, now, finished))
  spans = timetable.spans(db, db.today(now))
  other_spans = timetable.spans(other, other.today(now))
  prove identical(spans, other_spans)
  rows = access.listed_lots(db, user)
  proof lots_look_the_same(db, other, user, spans, rows)
  proof_only(identical(first, second))
}

pub fn one_lot_hides(
  secret: Secret,
  user: User,
  db: State,
  now: Now,
  number: Int,
) -> ProofOnly<Bool> fails nothing {
  claim result

  other = with_secret(db, user, secret)
  first = outcome(() => one_lot(user, db, now, number))
  second = outcome(() => one_lot(user, other, now, number))
  proof_only(identical(first, second))
}

pub fn one_run_hides(
  secret: Secret,
  user: User,
  db: State,
  now: Now,
  number: Int,
) -> ProofOnly<Bool> fails nothing {
  claim result

  other = with_secret(db, user, secret)
  first = outcome(() => one_run(user, db, now, number))
  second = outcome(() => one_run(user, other, now, number))
  proof_only(identical(first, second))
}

pub fn for_new_lot_hides(
  secret: Secret,
  user: User,
  db: State,
  now: Now,
  boards: Boards,
) -> ProofOnly<Bool> fails nothing {
  claim result

  other = with_secret(db, user, secret)
  first = outcome(() => offers.for_new_lot(user, db, now, boards))
  second = outcome(() => offers.for_new_lot(user, other, now, boards))
  proof_only(identical(first, second))
}

pub fn for_moving_hides(
  secret: Secret,
  user: User,
  db: State,
  now: Now,
  number: Int,
) -> ProofOnly<Bool> fails nothing {
  claim result

  other = with_secret(db, user, secret)
  first = outcome(() => offers.for_moving(user, db, now, number))
  second = outcome(() => offers.for_moving(user, other, now, number))
  proof_only(identical(first, second))
}
