// The terms that the desk's claims are stated in.
part of desk

// How a load's sum and level follow from a level of `weight`.
spec fn follows(before: Platform, load: Load, weight: Int, is_held: Bool) -> Bool {
  is_topped = load.total() == weight and load.stops.is_empty()
  :loaded(earlier) = before else return before is :clear and is_topped
  is_kept = load.total() == earlier.total()
  step = weight - earlier.level()
  if is_held or step <= 0 {
    if weight > load.level() + tolerance { return false }
  }

  if not is_held and step < lightest_sack { return is_kept }
  is_topped or (is_kept and not (earlier.stops.is_empty() and step >= lightest_sack))
}

// Putting sacks back withdraws nothing. That's a level that the load came down from, or a rise of
// what the latest lifts took off. Unless there's a change to be adjusted, the sacks stay as they
// were.
pub spec fn keeps_put_backs(before: Desk, after: Desk, replies: [Reply], level: Settled) -> Bool {
  :loaded(load) = before.platform else return true
  weight = level.grams - before.zero.grams
  if load.is_back_at(weight) and after.platform is :loaded(now) and now.reported != load.reported {
    return false
  }

  not (load.came_down_from(weight) or load.is_undone_at(weight))
    or not replies.any(reply => reply is :change(:withdrawn(_), _))
}

// Whether a delivery is closed just if it was before and is still on, and then has the same sacks.
// A lot's load may get mixed without being closed, and keeps its sacks from then on.
pub spec fn stays_closed(before: Desk, after: Desk) -> Bool {
  if after.platform is :clear { return after.stage is :open }
  if before.stage is :open {
    return after.stage is :open or (before.is_lot() and after.stage is :mixed)
  }

  after.stage is not :open
    and before.platform is :loaded(load)
    and after.platform is :loaded(now)
    and now.reported == load.reported
}

pub spec fn is_list(reply: Reply) -> Bool { reply is :receipt(_, _) | :unmarked(_) }

// Whether the reply lists the load in full, under the mark's name.
pub spec fn is_paid(reply: Reply, load: Load, mark: Mark?) -> Bool {
  reply is :receipt(name, paid)
    and name == mark?.name
    and paid.rows.sum(row => row.gross) == load.total()
}

// Whether levels left a lot as it was, apart from a load that cleared. That's added in full, and
// the terminal is sent just its lines and the new subtotal.
pub spec fn joins_lot(before: Desk, after: Desk, replies: [Reply]) -> Bool {
  mark = before.lot_mark()
    else return after.lot.lines.is_empty() and not replies.any(reply => is_of_lot(reply))
  if after.mark != mark or replies.any(reply => reply is :change(:withdrawn(_), _)) { return false }
  if not (before.platform is :loaded(_) and after.platform is :clear) {
    return after.lot.lines == before.lot.lines and not replies.any(reply => is_of_lot(reply))
  }

  known = before.lot.lines.size
  before.platform is :loaded(load)
    and replies is [:lines(first, rows), total, ..]
    and first == known + 1
    and after.lot.lines.size == known + rows.size
    and after.lot.lines[..known] == before.lot.lines
    and lot.are_shown(rows, after.lot.lines[known..], mark.bag)
    and rows.sum(row => row.gross) == load.total()
    and is_subtotal(total, after.lot, mark)
    and not replies[2..].any(reply => is_of_lot(reply))
}

pub spec fn is_of_lot(reply: Reply) -> Bool {
  reply is :lines(_, _) | :rejected(_, _) | :subtotal(_, _, _)
}

spec fn is_subtotal(reply: Reply, so_far: Lot, mark: Mark) -> Bool {
  reply is :subtotal(name, sacks, net)
    and name == mark.name
    and sacks == so_far.sacks()
    and net == so_far.net(mark.bag)
}
