// One buying counter: its scale's platform, and the delivery that's being weighed.
import ./levels { LevelFilter, QuickDrop }
import ./load { Load }
import ./lot { Lot }
import ./protocol { Command, Mark, Reply, Request }
import ./receipt { Receipt }
import ./settling { Rate, Settled }
import ./zero { Zero }
import ./weights { Gross, Least, Weight, Reading, lightest_sack, tolerance }

// A load is refused if the scale was low when it went on, since it would weigh short. So is one
// that went on when its lot was full.
pub type Platform = clear | loaded(Load) | refused

// A delivery is `closed` by a mark that comes while it's being unloaded, and nothing joins or
// leaves it after that. If weight still goes on, it's `mixed` with what may be the next farmer's
// sacks. A lot is never closed, but its load is mixed by a level that would withdraw sacks.
type Stage = open | closed | mixed

// All that's known of the delivery. It's told of levels, and never sees a reading.
pub type Desk {
  zero: Zero = Zero.new(),
  mark: Mark? = none,  // whose delivery this is, until its total is sent
  platform: Platform = :clear,
  stage: Stage = :open,
  waiting: Mark? = none,  // whose delivery follows one that's closed
  lot: Lot = Lot.new(),   // It has lines only while the mark is a lot's.
}
  claim if @stage is :open { @waiting is none } else { @mark is not none }
  claim if @stage is not :open {
    @platform is :loaded(load) and load.stops.is_empty() == (@stage is :mixed)
  }

  claim if @is_lot() { @stage is not :closed and @waiting is none } else { @lot.lines.is_empty() }

pub type Counter {
  filter: LevelFilter,
  desk: Desk = Desk {},
  // The levels that have been held since the load went on.
  held: ProofOnly<List<Reading>> = proof_only([]),
}
  // A load always adds up to one of those levels, so no lean adds a gram to it.
  claim if @desk.platform is :loaded(load) { @held.has(load.sacks.sum() + @desk.zero.grams) }

  // The desk keeps up with the last level that counted.
  claim fits(@desk.platform, @filter.counted - @desk.zero.grams)
  claim if @desk.platform is :loaded(load) and @desk.stage is not :mixed {
    @filter.counted - @desk.zero.grams <= load.level() + tolerance
  }

pub fn Counter.new(rate: Rate) -> Counter { Counter { filter: LevelFilter.new(rate) } }

// Whether the platform can be in this state with `grams` on it. Under 5 kg, only a load can be on.
spec fn fits(platform: Platform, grams: Int) -> Bool {
  match platform {
    :clear => grams < lightest_sack
    :loaded(_) => grams >= lightest_sack - tolerance
    :refused => grams >= lightest_sack
  }
}

spec fn is_list(reply: Reply) -> Bool { reply is :receipt(_, _) | :unmarked(_) }

pub fn Counter.handle(edit self, request: Request) -> List<Reply> {
  // Each reading goes through `read`, as does the level that the key takes, and nothing else weighs
  // anything. Nothing else ends a delivery either, unless it's a lot.
  claim never uses Desk.weigh except [Counter.read]
  claim never uses Load.new except [Desk.weigh]
  claim never uses Load.move_to except [Desk.weigh]
  claim if request is :reading(grams) { last Counter.read(_, grams) returned result }
  claim if request is not :weigh {
    Counter.read.calls.size == if request is :reading(_) { 1 } else { 0 }
  }

  claim if request is not :reading(_) | :weigh {
    identical(@desk.platform, old @desk.platform)
      and @desk.zero == old @desk.zero
      and result.all(reply => reply is not :change(_, _))
      and (result.all(reply => not is_list(reply))
        or (request is :command(:end) and (old @desk).is_lot()))
  }

  // Only the key skips the wait for a level to be held, and a malformed press changes nothing.
  claim never uses settling.Window.skip_wait except [Counter.weigh_now]
  claim Counter.weigh_now.calls.size == if request is :weigh { 1 } else { 0 }
  claim if request is :weigh { last Counter.weigh_now returned result }
  claim if request is :bad_weigh { result is [:error(:bad_edit)] and identical(self, old self) }

  // A marked delivery that's on the platform keeps its mark until it's listed.
  claim if request is not :reading(_)
      and old @desk.platform is :loaded(_)
      and old @desk.mark is not none {
    @desk.mark == old @desk.mark
  }

  // A mark closes a marked delivery just when something is off it, and then waits. A lot is never
  // closed.
  claim if request is :mark(next)
      and @desk.platform is :loaded(load)
      and old @desk.mark is not none {
    if (old @desk).is_lot() or (old @desk.stage is :open and load.stops.is_empty()) {
      result is [:error(:busy)] and @desk.stage == old @desk.stage
    } else {
      result == [:waiting(next.name)] and @desk.waiting == next and @desk.stage is not :open
    }
  } else {
    @desk.stage is :open
      or old @desk.stage is not :open
      or (@desk.is_lot() and @desk.stage is :mixed)
  }

  // A malformed mark cancels the waiting one, and no reading does.
  claim if request is :bad_mark { @desk.waiting is none }
  claim if request is :reading(_) | :out_of_range | :weigh and @desk.platform is :loaded(_) {
    @desk.waiting == old @desk.waiting
  }

  // Whatever comes, a closed delivery keeps its mark and its sacks, or is listed at their weight.
  // So the waiting mark gets its turn only with the platform clear. A lot's mixed load keeps its
  // sacks too.
  claim if old @desk.stage is not :open and old @desk.platform is :loaded(load) {
    if @desk.platform is :loaded(now) {
      @desk.stage is not :open and @desk.mark == old @desk.mark and now.sacks == load.sacks
    } else if (old @desk).is_lot() {
      joins_lot(old @desk, @desk, result)
    } else {
      @desk.platform is :clear
        and @desk.mark == old @desk.waiting
        and is_paid(result[0], load, old @desk.mark)
    }
  }

  // Only the buyer's commands change a line of a lot, or take away the mark of one that's begun.
  claim if request is :reading(_) | :weigh { joins_lot(old @desk, @desk, result) }
  claim if request is :command(command) { last Desk.obey(_, command) returned result }
  claim Desk.obey.calls.size == if request is :command(_) { 1 } else { 0 }
  claim if request is :mark(_) | :bad_mark | :out_of_range {
    @desk.lot.lines == old @desk.lot.lines and not result.any(reply => is_of_lot(reply))
  }

  claim if request is :mark(_) | :bad_mark | :out_of_range and not @desk.lot.lines.is_empty() {
    @desk.mark == old @desk.mark and result is [:error(_)]
  }

  // No line loses its number or its gross weight until the buyer ends or cancels the lot.
  claim if request is not :command(:end | :cancel) {
    @desk.lot.lines.size >= old @desk.lot.lines.size
      and every at, line in old @desk.lot.lines { @desk.lot.lines[at].gross == line.gross }
  }

  // After a reading that's out of range, settling starts again.
  claim if request is :out_of_range { @filter.window.readings.is_empty() }

  match request {
    :reading(grams) => @read(grams)
    :out_of_range => {
      @filter.interrupt()
      [:error(:out_of_range)]
    }
    :mark(mark) => @desk.begin(mark)
    :bad_mark => {
      // The buyer has moved on, so the next sacks mustn't go to a mark that was still waiting.
      if not @desk.has_coffee() { @desk.mark = none }
      @desk.waiting = none
      [:error(:bad_mark)]
    }
    :command(command) => @desk.obey(command)
    :weigh => @weigh_now()
    :bad_weigh => [:error(:bad_edit)]
  }
}

// Has the level that the scale is showing count as held. Only the wait for that is skipped, and not
// the settling, so a scale that's still moving has no weight to take.
fn Counter.weigh_now(edit self) -> List<Reply> {
  // A press takes just a level that has settled with a sack on the platform, which is then held.
  // Any other changes nothing.
  claim if (old @filter).level() is some(shown)
      and shown.grams - old @desk.zero.grams >= (old @desk).least_sack() {
    result is [.., :held]
      and @filter.level() is some(now)
      and now.is_held
      and now.grams == shown.grams
  } else {
    result is [:error(:no_weight)] and identical(self, old self)
  }

  // If that level wasn't held yet, it's weighed once, and gets the replies that a reading would.
  claim Counter.read.calls.size <= 1
  claim if (old @filter).level() is some(shown) and not shown.is_held and result is [.., :held] {
    last Counter.read(_, shown.grams) returned replies
      and result == replies + [:held]
      and @filter.counted == shown.grams
  }

  // If it was, nothing changes. So a second press changes nothing.
  claim if (old @filter).level() is some(shown) and shown.is_held {
    identical(self, old self) and result.size == 1
  }

  // A press never ends a load or moves the zero point under one, or changes a mark or a lot's line.
  claim if old @desk.platform is :loaded(_) {
    @desk.platform is :loaded(_) and @desk.zero == old @desk.zero
  }

  claim not result.any(reply => is_list(reply))
    and @desk.mark == old @desk.mark
    and @desk.waiting == old @desk.waiting
    and @desk.lot.lines == old @desk.lot.lines

  level = @filter.level() else return [:error(:no_weight)]
  if @desk.gross(level) is none { return [:error(:no_weight)] }
  if level.is_held { return [:held] }

  @filter.skip_wait(level)
  @read(level.grams) + [:held]
}

fn Counter.read(edit self, reading: Reading) -> List<Reply> {
  claim @filter.window.readings
    == (old @filter.window.readings + [reading]).last_items(@filter.window.readings.size)
  claim @filter.window.readings.size
    >= min(old @filter.window.readings.size + 1, settling.hold_seconds * @filter.window.rate)

  // The desk is told only of the levels that the filter lets through.
  claim before Desk.weigh(_, level) {
    last LevelFilter.read returned counted and counted.has(level)
  }

  // Unless the scale's level counts, a reading gets no reply and changes nothing.
  claim if not counts(old @filter, @filter, old @desk) {
    result.is_empty() and identical(@desk, old @desk)
  }

  // A load of a lot joins it just when the platform clears.
  claim joins_lot(old @desk, @desk, result)
  claim if old @desk.platform is :loaded(_) and clears(old @filter, @filter, old @desk) {
    @desk.platform is :clear
  }

  // Any other load gets one list then, and its mark gives way to any that was waiting.
  claim if old @desk.platform is :loaded(load)
      and clears(old @filter, @filter, old @desk)
      and not (old @desk).is_lot() {
    result.count(reply => is_list(reply)) == 1
      and @filter.level() is some(cleared)
      and identical(result[0], close(load, (old @desk.zero).lying_at(cleared), old @desk.mark))
      and (old @desk.mark is none or is_paid(result[0], load, old @desk.mark))
      and @desk.platform is :clear
      and @desk.mark == old @desk.waiting
      and @desk.stage is :open
  } else {
    result.count(reply => is_list(reply)) == 0
      and @desk.mark == old @desk.mark
      and @desk.waiting == old @desk.waiting
  }

  // While it's on, it stays a load and the zero point stays put.
  claim if old @desk.platform is :loaded(_) and not clears(old @filter, @filter, old @desk) {
    @desk.platform is :loaded(_) and @desk.zero == old @desk.zero
  }

  // Putting sacks back withdraws nothing, whatever brief levels there were on the way.
  claim if old @desk.platform is :loaded(load)
      and @filter.level() is some(level)
      and load.is_back_at(level.grams - old @desk.zero.grams)
      and @desk.platform is :loaded(now) {
    now.sacks == load.sacks
  }

  claim if @filter.level() is some(level) and puts_back(old @desk, level) {
    not result.any(reply => reply is :change(:withdrawn(_), _))
  }

  // Leaving a load on never adds a sack to it, even if the scale creeps.
  claim if old @desk.platform is :loaded(_) and is_left_on(old @filter, @filter) {
    not result.any(reply => reply is :change(:added(_), _))
  }

  // No level closes a delivery, or changes the sacks of one that's closed.
  claim stays_closed(old @desk, @desk)

  claim @held == if @desk.platform is :loaded(_) { old @held + held_now(@filter) } else { [] }

  var replies = List<Reply>()
  counted = @desk.levels_to_weigh(@filter.read(reading, @desk.quick_drop()))
  spec held = @held + held_now(@filter)
  for at, level in counted {
    spec previous = if at == 0 { old @filter.counted } else { counted[at - 1].grams }

    invariant if at == 0 { replies.is_empty() and identical(@desk, old @desk) }
    invariant fits(@desk.platform, previous - @desk.zero.grams)

    // A pause may be the load's sum for now, since a higher level is sure to follow.
    invariant if @desk.platform is :loaded(load) {
      (held.has(load.sacks.sum() + @desk.zero.grams)
          or (0 < at < counted.size
            and @desk.stage is :open
            and load.stops.is_empty()
            and load.sacks.sum() + @desk.zero.grams == previous))
        and (0 < at < counted.size
          or @desk.stage is :mixed
          or previous - @desk.zero.grams <= load.level() + tolerance)
    }

    invariant if at > 0
        and old @desk.platform is :loaded(load)
        and clears(old @filter, @filter, old @desk)
        and not (old @desk).is_lot() {
      replies.count(reply => is_list(reply)) == 1
        and @filter.level() is some(cleared)
        and identical(replies[0], close(load, (old @desk.zero).lying_at(cleared), old @desk.mark))
        and @desk.platform is :clear
        and @desk.mark == old @desk.waiting
        and @desk.stage is :open
    } else {
      replies.count(reply => is_list(reply)) == 0
        and @desk.mark == old @desk.mark
        and @desk.waiting == old @desk.waiting
    }

    invariant if old @desk.platform is :loaded(_) and not clears(old @filter, @filter, old @desk) {
      @desk.platform is :loaded(_) and @desk.zero == old @desk.zero
    }

    invariant if old @desk.platform is :loaded(load)
        and @filter.level() is some(last)
        and load.is_back_at(last.grams - old @desk.zero.grams)
        and @desk.platform is :loaded(now) {
      now.sacks == load.sacks
    }

    invariant if @filter.level() is some(last) and puts_back(old @desk, last) {
      not replies.any(reply => reply is :change(:withdrawn(_), _))
    }

    invariant if old @desk.platform is :loaded(_) and is_left_on(old @filter, @filter) {
      not replies.any(reply => reply is :change(:added(_), _))
    }

    // No level so far has closed the delivery, or disturbed one that's closed or a lot.
    invariant stays_closed(old @desk, @desk)
    invariant joins_lot(old @desk, @desk, replies)

    prove at == 0 or level.grams >= previous + lightest_sack
    prove if at == counted.size - 1 {
      (level.is_held and held.has(level.grams))
        or (at == 0 and not level.is_held and level.grams <= previous - (old @desk).quick_drop())
    }

    replies.append(@desk.weigh(level))
  }

  @held = proof_only(if @desk.platform is :loaded(_) { held } else { [] })
  replies
}

// Whether the scale's level is held, or has settled at least a sack below the last that counted.
spec fn counts(before: LevelFilter, after: LevelFilter, desk: Desk) -> Bool {
  after.level() is some(level)
    and (level.is_held or level.grams <= before.counted - desk.quick_drop())
}

// Whether such a level shows less than a sack on the platform.
spec fn clears(before: LevelFilter, after: LevelFilter, desk: Desk) -> Bool {
  counts(before, after, desk)
    and after.level() is some(level)
    and level.grams - desk.zero.grams < desk.least_sack()
}

// Whether a level is one that the load came down from, or a rise of what the latest drops took off.
spec fn puts_back(desk: Desk, level: Settled) -> Bool {
  weight = level.grams - desk.zero.grams
  desk.platform is :loaded(load) and (load.came_down_from(weight) or load.is_undone_at(weight))
}

// Whether the scale's level is no more than 4 kg above the last that counted.
spec fn is_left_on(before: LevelFilter, after: LevelFilter) -> Bool {
  after.level() is some(level) and level.grams <= before.counted + 4_000
}

// How a load's sum and level follow from a level of `weight`.
spec fn follows(before: Platform, load: Load, weight: Int, is_held: Bool) -> Bool {
  is_topped = load.sacks.sum() == weight and load.stops.is_empty()
  :loaded(earlier) = before else return before is :clear and is_topped
  is_kept = load.sacks.sum() == earlier.sacks.sum()
  step = weight - earlier.level()
  if is_held or step <= 0 {
    if weight > load.level() + tolerance { return false }
  }

  if not is_held and step < lightest_sack { return is_kept }
  is_topped or (is_kept and not (earlier.stops.is_empty() and step >= lightest_sack))
}

// Whether a delivery is closed just if it was before and is still on, and then has the same sacks.
// A lot's load may get mixed without being closed, and keeps its sacks from then on.
spec fn stays_closed(before: Desk, after: Desk) -> Bool {
  if after.platform is :clear { return after.stage is :open }
  if before.stage is :open {
    return after.stage is :open or (before.is_lot() and after.stage is :mixed)
  }

  after.stage is not :open
    and before.platform is :loaded(load)
    and after.platform is :loaded(now)
    and now.sacks == load.sacks
}

// Whether the reply lists the load in full, under the mark's name.
spec fn is_paid(reply: Reply, load: Load, mark: Mark?) -> Bool {
  reply is :receipt(name, paid)
    and name == mark?.name
    and paid.rows.sum(row => row.gross) == load.sacks.sum()
}

// Whether levels left a lot as it was, apart from a load that cleared. That's added in full, and
// the terminal is sent just its lines and the new subtotal.
spec fn joins_lot(before: Desk, after: Desk, replies: [Reply]) -> Bool {
  mark = before.lot_mark()
    else return after.lot.lines.is_empty() and not replies.any(reply => is_of_lot(reply))
  if after.mark != mark or replies.any(reply => reply is :change(:withdrawn(_), _)) { return false }
  if not (before.platform is :loaded(_) and after.platform is :clear) {
    return after.lot.lines == before.lot.lines and not replies.any(reply => is_of_lot(reply))
  }

  known = before.lot.lines.size
  before.platform is :loaded(load)
    and replies is [:lines(first, rows), total, ..]
    and first == known + 1
    and after.lot.lines.size == known + rows.size
    and after.lot.lines[..known] == before.lot.lines
    and lot.are_shown(rows, after.lot.lines[known..], mark.bag)
    and rows.sum(row => row.gross) == load.sacks.sum()
    and is_subtotal(total, after.lot, mark)
    and not replies[2..].any(reply => is_of_lot(reply))
}

spec fn is_of_lot(reply: Reply) -> Bool {
  reply is :lines(_, _) | :rejected(_, _) | :subtotal(_, _, _)
}

spec fn is_subtotal(reply: Reply, so_far: Lot, mark: Mark) -> Bool {
  reply is :subtotal(name, sacks, net)
    and name == mark.name
    and sacks == so_far.sacks()
    and net == so_far.net(mark.bag)
}

spec fn held_now(filter: LevelFilter) -> [Reading] {
  if filter.level() is some(level) and level.is_held { [level.grams] } else { [] }
}

fn Desk.is_lot(self) -> Bool { @mark is some(mark) and mark.is_lot }

fn Desk.lot_mark(self) -> Mark? {
  if @is_lot() { @mark } else { none }
}

// The least that a sack may show. Only one that has been added can be under 5 kg.
fn Desk.least_sack(self) -> Least {
  if @platform is :loaded(load) { load.least_on() } else { lightest_sack }
}

// What's on the platform at this level, or none if it's clear.
fn Desk.gross(self, level: Settled) -> Weight? { @zero.gross(level, @least_sack()) }

// The filter measures a drop from the last level, at which such a sack may already have been short.
fn Desk.quick_drop(self) -> QuickDrop {
  claim result <= @least_sack() and (result == 5_000) == (@least_sack() == 5_000)

  least = @least_sack()
  if least < lightest_sack { least - tolerance } else { lightest_sack }
}

// Whether anything has been weighed that has yet to get its total.
fn Desk.has_coffee(self) -> Bool { @platform is :loaded(_) or not @lot.lines.is_empty() }

// A mark may come after the first sacks, since farmers don't wait for the buyer to type.
fn Desk.begin(edit self, mark: Mark) -> List<Reply> {
  // Sacks that are being weighed for one farmer never pass to another.
  spec is_busy = old @mark is not none and (old @platform is :loaded(_) or old @lot.lines.size > 0)

  claim @mark == if is_busy { old @mark } else { some(mark) }

  if @is_lot() and @has_coffee() { return [:error(:busy)] }
  if @mark is not none and @platform is :loaded(load) {
    if @stage is :open {
      if load.stops.is_empty() { return [:error(:busy)] }
      @stage = :closed
    }

    @waiting = mark
    return [:waiting(mark.name)]
  }

  @mark = mark
  if @zero.standing is :ok {
    [:ready(mark.name)]
  } else {
    [:ready(mark.name), :zero(@zero.standing)]
  }
}

fn Desk.obey(edit self, command: Command) -> List<Reply> {
  claim (result is [:error(:no_lot)]) == not (old self).is_lot()
  claim if (old self).is_lot() and command is :malformed { result is [:error(:bad_edit)] }
  claim if result is [:error(_)] { identical(self, old self) }

  // A correction that's allowed changes just its line, and is followed by the exact subtotal.
  claim if (old self).lot_mark() is some(marked) and command is :correct(number, correction) {
    if (old @lot).allows(number, correction) {
      identical(self, Desk { ..old self, lot: @lot })
        and lot.is_corrected(old @lot, @lot, number, correction)
        and result is [reply, total]
        and is_subtotal(total, @lot, marked)
        and if correction is :reject {
          reply == :rejected(number, @lot.lines[number - 1].gross)
        } else {
          reply is :lines(first, rows)
            and first == number
            and lot.are_shown(rows, [@lot.lines[number - 1]], marked.bag)
        }
    } else {
      result is [:error(:bad_edit)]
    }
  }

  // A lot ends just when none of its loads is on, and leaves no mark.
  claim if (old self).is_lot() and command is :end | :cancel {
    if @platform is :loaded(_) {
      result is [:error(:busy)]
    } else {
      @mark is none and @lot.lines.is_empty()
    }
  }

  // END lists just the lines that aren't rejected, and their total.
  claim if (old self).lot_mark() is some(marked)
      and command is :end
      and @platform is not :loaded(_) {
    result is [:receipt(name, paid)]
      and name == marked.name
      and lot.are_shown(
        paid.rows,
        (old @lot).lines.filter(line => not line.is_rejected),
        marked.bag,
      )
      and paid.net == (old @lot).net(marked.bag)
  }

  mark = @lot_mark() else return [:error(:no_lot)]
  match command {
    :malformed => [:error(:bad_edit)]
    :correct(number, correction) => {
      line = @lot.correct(number, correction) else return [:error(:bad_edit)]
      reply: Reply = if line.is_rejected {
        :rejected(number, line.gross)
      } else {
        :lines(number, [line.row(mark.bag)])
      }

      [reply, subtotal(@lot, mark)]
    }
    :end | :cancel if @platform is :loaded(_) => [:error(:busy)]
    :end => [:receipt(mark.name, @take_lot().receipt(mark.bag))]
    :cancel => {
      _ = @take_lot()
      [:canceled(mark.name)]
    }
  }
}

// Takes the lot off the desk, and leaves no mark.
fn Desk.take_lot(edit self) -> Lot {
  proved require @platform is not :loaded(_)

  @mark = none
  replace(edit @lot, Lot.new())
}

// Leaves out the pauses on the way up if sacks are only being put back. There's no new sack for
// them to separate, and one that's a lean would withdraw the sacks that are off.
fn Desk.levels_to_weigh(self, take levels: List<Settled>) -> List<Settled> {
  if levels is [_, .., last] and @platform is :loaded(load) and @gross(last) is some(weight) {
    if load.is_put_back(weight) { return [last] }
  }

  levels
}

fn Desk.weigh(edit self, level: Settled) -> List<Reply> {
  // The zero point moves only to a level within the limit, and that leaves the platform clear.
  claim @zero.grams == old @zero.grams
    or (@zero.grams == level.grams
      and level.grams.abs() <= weights.zero_limit
      and @platform is :clear)

  // The platform is clear just when it shows under 5 kg, and under the least that a sack which is
  // still on may show.
  claim (@platform is :clear) == (level.grams - old @zero.grams < (old self).least_sack())

  // No load is started on a scale that reads low.
  claim if old @zero.standing is :low and old @platform is not :loaded(_) {
    @platform is not :loaded(_)
  }

  // Nor is one started for a lot that has a thousand lines.
  claim if old @lot.lines.size >= 1_000 and old @platform is not :loaded(_) {
    @platform is not :loaded(_)
  }

  // Any other load is weighed.
  claim if @platform is :refused {
    old @platform is :refused
      or (old @platform is :clear and (old @zero.standing is :low or old @lot.lines.size >= 1_000))
  }

  // The scale counts as low from a level below the limit until it's within the limit again.
  claim if @platform is :clear {
    (@zero.standing is :low)
      == (level.grams < -weights.zero_limit
        or (old @zero.standing is :low and level.grams > weights.zero_limit))
  } else {
    @zero == old @zero
  }

  // A load is given this level, less the zero point, and no other weight.
  claim before Load.new(first, is_held, _) {
    first == level.grams - old @zero.grams and is_held == level.is_held
  }

  claim before Load.move_to(_, weight, is_held) {
    weight == level.grams - old @zero.grams and is_held == level.is_held
  }

  // Only clearing a load makes a list, or uses up the mark. A lot's load joins the lot instead.
  claim joins_lot(old self, self, result)
  claim if old @platform is :loaded(load) and @platform is :clear and not (old self).is_lot() {
    result.count(reply => is_list(reply)) == 1
      and identical(result[0], close(load, (old @zero).lying_at(level), old @mark))
      and @mark == old @waiting
  } else {
    result.count(reply => is_list(reply)) == 0 and @mark == old @mark and @waiting == old @waiting
  }

  claim if old @platform is :loaded(load)
      and load.is_back_at(level.grams - old @zero.grams)
      and @platform is :loaded(now) {
    now.sacks == load.sacks
  }

  claim if puts_back(old self, level) {
    not result.any(reply => reply is :change(:withdrawn(_), _))
  }

  claim if @platform is :loaded(load) and @stage is not :mixed {
    follows(old @platform, load, level.grams - @zero.grams, level.is_held)
  }

  claim stays_closed(old self, self)

  claim if old @platform is :loaded(load)
      and (old @stage is :mixed
        or level.grams - old @zero.grams - load.level() < lightest_sack - tolerance) {
    not result.any(reply => reply is :change(:added(_), _))
  }

  // No level takes a sack's weight out of a lot's load, except for the spills while its sacks were
  // off. The one that mixes it takes nothing.
  claim if @is_lot() and old @platform is :loaded(load) and @platform is :loaded(now) {
    (now.sacks.sum() > load.sacks.sum() - lightest_sack
        or load.is_all_undone_at(level.grams - old @zero.grams))
      and (@stage is :open or now.sacks == load.sacks)
  }

  // It's mixed just by a level that would have withdrawn sacks, which gets only an error.
  claim if @is_lot()
      and old @stage is :open
      and old @platform is :loaded(load)
      and (old self).gross(level) is some(weight) {
    if load.is_withdrawn_at(weight, level.is_held) {
      @stage is :mixed and not load.stops.is_empty() and result is [:error(:not_clear)]
    } else {
      @stage is :open
    }
  }

  weight = @gross(level) else return @clear(level)
  bag = @mark?.bag
  is_mixing = @is_mixed_by(weight, level.is_held)
  match edit @platform {
    :loaded(_) if @stage is :mixed => []
    :loaded(load) if is_mixing => {
      // Some of the drops so far may have been the next load's, so none of them can cut a pile.
      load.forget_stops()
      @stage = :mixed
      [:error(:not_clear)]
    }
    :loaded(load) => load.move_to(weight, level.is_held).map(change => Reply.change(change, bag))
    :refused => []
    :clear if @zero.standing is :low => {
      @platform = :refused
      [:error(:below_zero)]
    }
    :clear if @lot.is_full() => {
      @platform = :refused
      [:error(:lot_full)]
    }
    :clear => {
      @platform = :loaded(Load.new(Gross(weight), level.is_held, @zero.lying))
      [:change(:added(Gross(weight)), bag)]
    }
  }
}

// Whether a level of `weight` brings on what may belong to the next load.
fn Desk.is_mixed_by(self, weight: Weight, is_held: Bool) -> Bool {
  :loaded(load) = @platform else return false
  if @is_lot() { return load.is_withdrawn_at(weight, is_held) }
  @stage is :closed and load.is_reloaded_at(weight, is_held)
}

// Handles a level with no sack on the platform, which lists the load if there was one.
fn Desk.clear(edit self, level: Settled) -> List<Reply> {
  var replies = List<Reply>()
  waiting = @waiting.take()
  @stage = :open
  if replace(edit @platform, :clear) is :loaded(load) {
    replies = @list(load, @zero.lying_at(level))
  }

  before = @zero.standing
  @zero.follow(level)
  if @zero.standing != before { replies.push(:zero(@zero.standing)) }
  if waiting is some(next) { replies.append(@begin(next)) }
  replies
}

// Lists a load that has come off and has `left` some grams. That ends its delivery, unless it's a
// lot.
fn Desk.list(edit self, load: Load, left: Int) -> List<Reply> {
  proved require @platform is :clear

  // A lot's load is split into lines just as any other is.
  claim if (old self).is_lot() {
    result is [:lines(_, rows), _]
      and rows.map(row => row.gross) == load.final_sacks(left)
      and rows.all(row => row.sacks == weights.fewest_bags(row.gross))
  }

  if @lot_mark() is some(mark) {
    before = @lot.lines.size
    @lot.add(load.final_sacks(left))
    rows = @lot.lines[before..].map(line => line.row(mark.bag))
    return [:lines(before + 1, rows), subtotal(@lot, mark)]
  }

  [close(load, left, @mark.take())]
}

fn subtotal(so_far: Lot, mark: Mark) -> Reply {
  claim is_subtotal(result, so_far, mark)

  paid = so_far.receipt(mark.bag)
  :subtotal(mark.name, paid.sacks(), paid.net)
}

fn close(load: Load, left: Int, mark: Mark?) -> Reply {
  // A marked load is listed in full, under its own name and with its own bags.
  claim if mark is some(marked) {
    result is :receipt(name, paid)
      and name == marked.name
      and paid.rows.sum(row => row.gross) == load.sacks.sum()
      and paid.rows.map(row => row.gross) == load.final_sacks(left)
      and paid.rows.all(row => row.net == row.gross - row.sacks * marked.bag)
  }

  Mark { name, bag, .. } = mark else return :unmarked(load.sacks.sum())
  :receipt(name, Receipt.new(load.final_sacks(left), bag))
}
