// The kinds of board, and how long each takes to dry.
import calls { Edit }
import fields
import unicode
import server/backend { Staff, Tx, User }
import ./delays
import ./records { DryingDays, Kind, KindName }
import ./state { State }

pub data KindDetails { name: KindName, days: DryingDays, is_offered: Bool = true }
pub data ListedKind { key id: Int, kind: KindDetails }

pub ListedKind is fields.Fields

fn KindDetails.new(kind: Kind) -> KindDetails {
  KindDetails { name: kind.name, days: kind.days, is_offered: kind.is_offered }
}

export query list(_: User, db: State) -> List<ListedKind> {
  listed = db.kinds.all().map(row => ListedKind { id: row.key(), kind: KindDetails(row.value()) })
  listed.sorted_by(it => unicode.name_key(it.kind.name))
}

export mutation add(_: Staff, edit db: State, name: KindName, days: DryingDays) {
  id = db.kinds.size() + 1
  check_name_is_free(db, id, name)
  db.kinds.insert(id, Kind { name, days })
}

export mutation change(
  _: Staff,
  edit db: State,
  edit tx: Tx,
  id: Int,
  accepted_warning: Text,
  details: Edit<KindDetails>,
) -> KindDetails {
  saved = db.kinds.get(id) else fail calls.not_found("There's no such kind of board.")
  edited = details.over(KindDetails(saved))
  check_name_is_free(db, id, edited.name)
  today = db.today(tx.now)
  late_before = delays.lateness(db, today)
  db.kinds.put(id, Kind { name: edited.name, days: edited.days, is_offered: edited.is_offered })
  delays.settle(db, edit tx, today, late_before, accepted_warning)
  edited
}

fn check_name_is_free(db: State, id: Int, name: Str) {
  for row in db.kinds.all() {
    if row.key() != id and unicode.name_key(row.value().name) == unicode.name_key(name) {
      fail calls.invalid("There's already a kind of board with that name.", field: "name")
    }
  }
}
