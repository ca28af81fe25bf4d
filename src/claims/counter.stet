// The terms that the counter's claims are stated in.
part of counter

// The rules that a reading keeps. It found the counter as it was `before`, and has left it with
// this filter and this desk.
spec fn keeps_rules(before: Counter, filter: LevelFilter, after: Desk, replies: [Reply]) -> Bool {
  if filter.level() is some(level) and not keeps_put_backs(before.desk, after, replies, level) {
    return false
  }

  is_cleared = clears(before.filter, filter, before.desk)
  ends_when_cleared(before.desk, after, is_cleared)
    and lists_once(before.desk, after, replies, if is_cleared { filter.level() } else { none })
    and joins_lot(before.desk, after, replies)
    and stays_closed(before.desk, after)
    and adds_nothing_left_on(before, filter, replies)
}

// A load ends just when the platform clears. Until then, the zero point stays put.
spec fn ends_when_cleared(before: Desk, after: Desk, is_cleared: Bool) -> Bool {
  if before.platform is not :loaded(_) { return true }
  if is_cleared { return after.platform is :clear }
  after.platform is :loaded(_) and after.zero == before.zero
}

// A load that isn't a lot's gets one list, at the level that `cleared` it, and its mark then gives
// way to any that was waiting. Nothing else gets a list or changes a mark.
spec fn lists_once(before: Desk, after: Desk, replies: [Reply], cleared: Settled?) -> Bool {
  lists = replies.count(reply => is_list(reply))
  if before.platform is :loaded(load) and cleared is some(level) and not before.is_lot() {
    lists == 1
      and identical(replies[0], final_reply(load, before.zero.lying_at(level), before.mark))
      and (before.mark is none or is_paid(replies[0], load, before.mark))
      and after.mark == before.waiting
      and after.stage is :open
  } else {
    lists == 0 and after.mark == before.mark and after.waiting == before.waiting
  }
}

// Leaving a load on never adds a sack to it, even if the scale creeps by 4 kg.
spec fn adds_nothing_left_on(before: Counter, filter: LevelFilter, replies: [Reply]) -> Bool {
  is_left_on = before.desk.platform is :loaded(_)
    and filter.level() is some(level)
    and level.grams <= before.filter.counted + 4_000
  not is_left_on or not replies.any(reply => reply is :change(:added(_), _))
}

// Whether the scale's level is held, or has settled at least a sack below the last that counted.
spec fn counts(before: LevelFilter, after: LevelFilter, desk: Desk) -> Bool {
  after.level() is some(level)
    and (level.is_held or level.grams <= before.counted - quick_drop(desk.least_sack()))
}

// Whether such a level shows less than a sack on the platform.
spec fn clears(before: LevelFilter, after: LevelFilter, desk: Desk) -> Bool {
  counts(before, after, desk)
    and after.level() is some(level)
    and level.grams - desk.zero.grams < desk.least_sack()
}

spec fn held_now(filter: LevelFilter) -> [Reading] {
  if filter.level() is some(level) and level.is_held { [level.grams] } else { [] }
}

// Whether the platform can be in this state with `grams` on it. Under 5 kg, only a load can be on.
spec fn fits(platform: Platform, grams: Int) -> Bool {
  match platform {
    :clear => grams < lightest_sack
    :loaded(_) => grams >= lightest_sack - tolerance
    :refused => grams >= lightest_sack
  }
}

// Counter's own claims, as they stand partway through a reading, when the desk has last weighed
// `level`. A pause may be the load's sum for now, since a higher level is sure to follow.
spec fn keeps_up(after: Desk, level: Int, held: [Reading], is_pause: Bool) -> Bool {
  weight = level - after.zero.grams
  :loaded(load) = after.platform else return fits(after.platform, weight)
  fits(after.platform, weight)
    and (held.any(grams => grams == load.total() + after.zero.grams)
      or (is_pause and after.stage is :open and load.stops.is_empty() and load.total() == weight))
    and (is_pause or after.stage is :mixed or weight <= load.level() + tolerance)
}
