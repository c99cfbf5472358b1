// The rules about the kiln's settings: its time zone, its calendar and its kinds of board.
import server/saved_state { Tx }
import ../state { State }

pub fn check(before: State, after: State, edit tx: Tx, is_master: Bool) {
  same_zone = after.time_zone == before.time_zone
  kept_zone = tx.keeps_rule("only the kiln master sets the time zone", same_zone or is_master)
  proved require kept_zone

  same_calendar = after.routine == before.routine
    and after.closures.all_changes(before.closures, (_, _, _) => false)
  kept_calendar =
    tx.keeps_rule("only the kiln master changes the calendar", same_calendar or is_master)
  proved require kept_calendar

  same_kinds = after.kinds.all_changes(before.kinds, (_, _, _) => false)
  kept_kinds = tx.keeps_rule("only the kiln master sets drying days", same_kinds or is_master)
  proved require kept_kinds

  // Every screen that shows a lot looks up its kind.
  kinds_stay = after.kinds.all_changes(before.kinds, (_, _, new_kind) => new_kind is not none)
  kept_every_kind = tx.keeps_rule("a kind is never deleted", kinds_stay)
  proved require kept_every_kind
}
