// The terms that the counter's claims are stated in.
part of counter

// Whether the platform can be in this state with `grams` on it. Under 5 kg, only a load can be on.
spec fn fits(platform: Platform, grams: Int) -> Bool {
  match platform {
    :clear => grams < lightest_sack
    :loaded(_) => grams >= lightest_sack - tolerance
    :refused => grams >= lightest_sack
  }
}

// Whether the scale's level is held, or has settled at least a sack below the last that counted.
spec fn counts(before: LevelFilter, after: LevelFilter, desk: Desk) -> Bool {
  after.level() is some(level)
    and (level.is_held or level.grams <= before.counted - desk.quick_drop())
}

// Whether such a level shows less than a sack on the platform.
spec fn clears(before: LevelFilter, after: LevelFilter, desk: Desk) -> Bool {
  counts(before, after, desk)
    and after.level() is some(level)
    and level.grams - desk.zero.grams < desk.least_sack()
}

// Whether the scale's level is no more than 4 kg above the last that counted.
spec fn is_left_on(before: LevelFilter, after: LevelFilter) -> Bool {
  after.level() is some(level) and level.grams <= before.counted + 4_000
}

spec fn held_now(filter: LevelFilter) -> [Reading] {
  if filter.level() is some(level) and level.is_held { [level.grams] } else { [] }
}
