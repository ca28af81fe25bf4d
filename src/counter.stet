// One buying counter: its scale's platform, and the delivery that's being weighed.
import ./levels { LevelFilter }
import ./load { Load }
import ./lot { Lot }
import ./protocol { Command, Mark, Reply, Request }
import ./receipt { Receipt }
import ./settling { Rate, Settled }
import ./zero { Zero }
import ./weights { Gross, Reading, lightest_sack, tolerance }

// A load is refused if the scale was low when it went on, since it would weigh short. So is one
// that went on when its lot was full.
type Platform = clear | loaded(Load) | refused

// A delivery is `closed` by a mark that comes while it's being unloaded, and nothing joins or
// leaves it after that. If weight still goes on, it's `mixed` with what may be the next farmer's
// sacks. A lot is never closed, but its load is mixed by a level that would withdraw sacks.
type Stage = open | closed | mixed

// All that's known of the delivery. It's told of levels, and never sees a reading.
type Desk {
  zero: Zero = Zero.new(),
  mark: Mark? = none,  // whose delivery this is, until its total is sent
  platform: Platform = :clear,
  stage: Stage = :open,
  waiting: Mark? = none,  // whose delivery follows one that's closed
  lot: Lot = Lot.new(),   // It has lines only while the mark is a lot's.
}
  claim if @stage is :open { @waiting is none } else { @mark is not none }
  claim if @stage is not :open {
    @platform is :loaded(load) and load.stops.is_empty() == (@stage is :mixed)
  }

pub type Counter {
  filter: LevelFilter,
  desk: Desk = Desk {},
  // The levels that have been held since the load went on.
  held: ProofOnly<List<Reading>> = proof_only([]),
}
  // A load always adds up to one of those levels, so no lean adds a gram to it.
  claim if @desk.platform is :loaded(load) { @held.has(load.sacks.sum() + @desk.zero.grams) }

  // The desk keeps up with the last level that counted.
  claim (@desk.platform is :clear) == (@filter.counted - @desk.zero.grams < lightest_sack)
  claim if @desk.platform is :loaded(load) and @desk.stage is not :mixed {
    @filter.counted - @desk.zero.grams <= load.level() + tolerance
  }

pub fn Counter.new(rate: Rate) -> Counter { Counter { filter: LevelFilter.new(rate) } }

spec fn is_list(reply: Reply) -> Bool { reply is :receipt(_, _) | :unmarked(_) }

pub fn Counter.handle(edit self, request: Request) -> List<Reply> {
  // Each reading goes through `read`, and nothing else weighs anything or ends a delivery.
  claim never uses Desk.weigh except [Counter.read]
  claim never uses Load.new except [Desk.weigh]
  claim never uses Load.move_to except [Desk.weigh]
  claim if request is :reading(grams) { last Counter.read(_, grams) returned result }
  claim Counter.read.calls.size == if request is :reading(_) { 1 } else { 0 }
  claim if request is not :reading(_) {
    identical(@desk.platform, old @desk.platform)
      and @desk.zero == old @desk.zero
      and result.all(reply => not is_list(reply) and reply is not :change(_, _))
  }

  // A marked delivery that's on the platform keeps its mark until it's listed.
  claim if request is not :reading(_)
      and old @desk.platform is :loaded(_)
      and old @desk.mark is not none {
    @desk.mark == old @desk.mark
  }

  // A mark closes a marked delivery just when something is off it, and then waits.
  claim if request is :mark(next)
      and @desk.platform is :loaded(load)
      and old @desk.mark is not none {
    if old @desk.stage is :open and load.stops.is_empty() {
      result is [:error(:busy)] and @desk.stage is :open
    } else {
      result == [:waiting(next.name)] and @desk.waiting == next and @desk.stage is not :open
    }
  } else {
    @desk.stage is :open or old @desk.stage is not :open
  }

  // A malformed mark cancels the waiting one, and no reading does.
  claim if request is :bad_mark { @desk.waiting is none }
  claim if request is :reading(_) | :out_of_range and @desk.platform is :loaded(_) {
    @desk.waiting == old @desk.waiting
  }

  // Whatever comes, a closed delivery keeps its mark and its sacks, or is listed at their weight.
  // So the waiting mark gets its turn only with the platform clear.
  claim if old @desk.stage is not :open and old @desk.platform is :loaded(load) {
    if @desk.platform is :loaded(now) {
      @desk.stage is not :open and @desk.mark == old @desk.mark and now.sacks == load.sacks
    } else {
      @desk.platform is :clear
        and @desk.mark == old @desk.waiting
        and result[0] is :receipt(name, paid)
        and name == (old @desk.mark)?.name
        and paid.entries.sum(entry => entry.gross) == load.sacks.sum()
    }
  }

  // After a reading that's out of range, settling starts again.
  claim if request is :out_of_range { @filter.window.readings.is_empty() }

  match request {
    :reading(grams) => @read(grams)
    :out_of_range => {
      @filter.interrupt()
      [:error(:out_of_range)]
    }
    :mark(mark) => @desk.begin(mark)
    :bad_mark => {
      // The buyer has moved on, so the next sacks mustn't go to a mark that was still waiting.
      if not @desk.has_coffee() { @desk.mark = none }
      @desk.waiting = none
      [:error(:bad_mark)]
    }
    :command(command) => @desk.obey(command)
  }
}

fn Counter.read(edit self, reading: Reading) -> List<Reply> {
  claim @filter.window.readings
    == (old @filter.window.readings + [reading]).last_items(@filter.window.readings.size)
  claim @filter.window.readings.size
    >= min(old @filter.window.readings.size + 1, settling.hold_seconds * @filter.window.rate)

  // The desk is told only of the levels that the filter lets through.
  claim before Desk.weigh(_, level) {
    last LevelFilter.read returned counted and counted.has(level)
  }

  // Unless the scale's level counts, a reading gets no reply and changes nothing.
  claim if not counts(old @filter, @filter) { result.is_empty() and identical(@desk, old @desk) }

  // A load gets one list, just when the platform clears, and its mark then gives way to any that
  // was waiting.
  claim if old @desk.platform is :loaded(load) and clears(old @filter, @filter, old @desk.zero) {
    result.count(reply => is_list(reply)) == 1
      and identical(result[0], close(load, old @desk.mark))
      and @desk.platform is :clear
      and @desk.mark == old @desk.waiting
      and @desk.stage is :open
  } else {
    result.count(reply => is_list(reply)) == 0
      and @desk.mark == old @desk.mark
      and @desk.waiting == old @desk.waiting
  }

  // While it's on, it stays a load and the zero point stays put.
  claim if old @desk.platform is :loaded(_) and not clears(old @filter, @filter, old @desk.zero) {
    @desk.platform is :loaded(_) and @desk.zero == old @desk.zero
  }

  // Putting sacks back withdraws nothing, whatever brief levels there were on the way.
  claim if old @desk.platform is :loaded(load)
      and @filter.level() is some(level)
      and load.came_down_from(level.grams - old @desk.zero.grams)
      and @desk.platform is :loaded(now) {
    now.sacks == load.sacks
  }

  // No level closes a delivery, or changes the sacks of one that's closed.
  claim stays_closed(old @desk, @desk)

  claim @held == if @desk.platform is :loaded(_) { old @held + held_now(@filter) } else { [] }

  var replies = List<Reply>()
  counted = @desk.levels_to_weigh(@filter.read(reading))
  spec held = @held + held_now(@filter)
  for at, level in counted {
    spec previous = if at == 0 { old @filter.counted } else { counted[at - 1].grams }

    invariant if at == 0 { replies.is_empty() and identical(@desk, old @desk) }
    invariant (@desk.platform is :clear) == (previous - @desk.zero.grams < lightest_sack)

    // A pause may be the load's sum for now, since a higher level is sure to follow.
    invariant if @desk.platform is :loaded(load) {
      (held.has(load.sacks.sum() + @desk.zero.grams)
          or (0 < at < counted.size
            and @desk.stage is :open
            and load.stops.is_empty()
            and load.sacks.sum() + @desk.zero.grams == previous))
        and (0 < at < counted.size
          or @desk.stage is :mixed
          or previous - @desk.zero.grams <= load.level() + tolerance)
    }

    invariant if at > 0
        and old @desk.platform is :loaded(load)
        and clears(old @filter, @filter, old @desk.zero) {
      replies.count(reply => is_list(reply)) == 1
        and identical(replies[0], close(load, old @desk.mark))
        and @desk.platform is :clear
        and @desk.mark == old @desk.waiting
        and @desk.stage is :open
    } else {
      replies.count(reply => is_list(reply)) == 0
        and @desk.mark == old @desk.mark
        and @desk.waiting == old @desk.waiting
    }

    invariant if old @desk.platform is :loaded(_)
        and not clears(old @filter, @filter, old @desk.zero) {
      @desk.platform is :loaded(_) and @desk.zero == old @desk.zero
    }

    invariant if old @desk.platform is :loaded(load)
        and @filter.level() is some(last)
        and load.came_down_from(last.grams - old @desk.zero.grams)
        and @desk.platform is :loaded(now) {
      now.sacks == load.sacks
    }

    invariant stays_closed(old @desk, @desk)

    prove at == 0 or level.grams >= previous + lightest_sack
    prove if at == counted.size - 1 {
      (level.is_held and held.has(level.grams))
        or (at == 0 and not level.is_held and level.grams <= previous - lightest_sack)
    }

    replies.append(@desk.weigh(level))
  }

  @held = proof_only(if @desk.platform is :loaded(_) { held } else { [] })
  replies
}

// Whether the scale's level is held, or has settled at least a sack below the last that counted.
spec fn counts(before: LevelFilter, after: LevelFilter) -> Bool {
  after.level() is some(level) and (level.is_held or level.grams <= before.counted - lightest_sack)
}

// Whether such a level shows less than a sack on the platform.
spec fn clears(before: LevelFilter, after: LevelFilter, zero: Zero) -> Bool {
  counts(before, after)
    and after.level() is some(level)
    and level.grams - zero.grams < lightest_sack
}

// How a load's sum and level follow from a level of `weight`.
spec fn follows(before: Platform, load: Load, weight: Int, is_held: Bool) -> Bool {
  is_topped = load.sacks.sum() == weight and load.stops.is_empty()
  :loaded(earlier) = before else return before is :clear and is_topped
  is_kept = load.sacks.sum() == earlier.sacks.sum()
  step = weight - earlier.level()
  if is_held or step <= 0 {
    if weight > load.level() + tolerance { return false }
  }

  if not is_held and step < lightest_sack { return is_kept }
  is_topped or (is_kept and not (earlier.stops.is_empty() and step >= lightest_sack))
}

// Whether a delivery is closed just if it was before and is still on, and then has the same sacks.
spec fn stays_closed(before: Desk, after: Desk) -> Bool {
  if before.stage is :open or after.platform is :clear { return after.stage is :open }
  after.stage is not :open
    and before.platform is :loaded(load)
    and after.platform is :loaded(now)
    and now.sacks == load.sacks
}

spec fn held_now(filter: LevelFilter) -> [Reading] {
  if filter.level() is some(level) and level.is_held { [level.grams] } else { [] }
}

fn Desk.is_lot(self) -> Bool { @mark is some(mark) and mark.is_lot }

fn Desk.lot_mark(self) -> Mark? {
  if @is_lot() { @mark } else { none }
}

// Whether anything has been weighed that has yet to get its total.
fn Desk.has_coffee(self) -> Bool { @platform is :loaded(_) or not @lot.lines.is_empty() }

// A mark may come after the first sacks, since farmers don't wait for the buyer to type.
fn Desk.begin(edit self, mark: Mark) -> List<Reply> {
  // Sacks that are being weighed for one farmer never pass to another.
  spec is_busy = old @mark is not none and old @platform is :loaded(_)

  claim @mark == if is_busy { old @mark } else { some(mark) }

  if @is_lot() and @has_coffee() { return [:error(:busy)] }
  if @mark is not none and @platform is :loaded(load) {
    if @stage is :open {
      if load.stops.is_empty() { return [:error(:busy)] }
      @stage = :closed
    }

    @waiting = mark
    return [:waiting(mark.name)]
  }

  @mark = mark
  if @zero.standing is :ok {
    [:ready(mark.name)]
  } else {
    [:ready(mark.name), :zero(@zero.standing)]
  }
}

fn Desk.obey(edit self, command: Command) -> List<Reply> {
  mark = @lot_mark() else return [:error(:no_lot)]
  match command {
    :malformed => [:error(:bad_edit)]
    :correct(number, correction) => {
      line = @lot.correct(number, correction) else return [:error(:bad_edit)]
      reply: Reply = if line.is_rejected {
        :rejected(number, line.gross)
      } else {
        :lines(number, [line.entry(mark.bag)])
      }

      [reply, subtotal(@lot, mark)]
    }
    :end | :cancel if @platform is :loaded(_) => [:error(:busy)]
    :end => [:receipt(mark.name, @take_lot().receipt(mark.bag))]
    :cancel => {
      _ = @take_lot()
      [:canceled(mark.name)]
    }
  }
}

// Takes the lot off the desk, and leaves no mark.
fn Desk.take_lot(edit self) -> Lot {
  @mark = none
  replace(edit @lot, Lot.new())
}

// Leaves out the pauses on the way up if sacks are only being put back. There's no new sack for
// them to separate, and one that's a lean would withdraw the sacks that are off.
fn Desk.levels_to_weigh(self, take levels: List<Settled>) -> List<Settled> {
  if levels is [_, .., last] and @platform is :loaded(load) and @zero.gross(last) is some(weight) {
    if load.is_put_back(weight) { return [last] }
  }

  levels
}

fn Desk.weigh(edit self, level: Settled) -> List<Reply> {
  // The zero point moves only to a level within the limit, and that leaves the platform clear.
  claim @zero.grams == old @zero.grams
    or (@zero.grams == level.grams
      and level.grams.abs() <= weights.zero_limit
      and @platform is :clear)

  // The platform is clear exactly when it holds less than a sack.
  claim (@platform is :clear) == (level.grams - old @zero.grams < weights.lightest_sack)

  // No load is started on a scale that reads low.
  claim if old @zero.standing is :low and old @platform is not :loaded(_) {
    @platform is not :loaded(_)
  }

  // Any other load is weighed.
  claim if @platform is :refused {
    old @platform is :refused or (old @platform is :clear and old @zero.standing is :low)
  }

  // The scale counts as low from a level below the limit until it's within the limit again.
  claim if @platform is :clear {
    (@zero.standing is :low)
      == (level.grams < -weights.zero_limit
        or (old @zero.standing is :low and level.grams > weights.zero_limit))
  } else {
    @zero == old @zero
  }

  // A load is given this level, less the zero point, and no other weight.
  claim before Load.new(first, is_held) {
    first == level.grams - old @zero.grams and is_held == level.is_held
  }

  claim before Load.move_to(_, weight, is_held) {
    weight == level.grams - old @zero.grams and is_held == level.is_held
  }

  // Only clearing a load makes a list, or uses up the mark.
  claim if old @platform is :loaded(load) and @platform is :clear {
    result.count(reply => is_list(reply)) == 1
      and identical(result[0], close(load, old @mark))
      and @mark == old @waiting
  } else {
    result.count(reply => is_list(reply)) == 0 and @mark == old @mark and @waiting == old @waiting
  }

  claim if old @platform is :loaded(load)
      and load.came_down_from(level.grams - old @zero.grams)
      and @platform is :loaded(now) {
    now.sacks == load.sacks
  }

  claim if @platform is :loaded(load) and @stage is not :mixed {
    follows(old @platform, load, level.grams - @zero.grams, level.is_held)
  }

  claim stays_closed(old self, self)

  weight = @zero.gross(level) else return @clear(level)
  bag = @mark?.bag
  is_mixing = @is_mixed_by(weight, level.is_held)
  match edit @platform {
    :loaded(_) if @stage is :mixed => []
    :loaded(load) if is_mixing => {
      // Some of the drops so far may have been the next load's, so none of them can cut a pile.
      load.forget_stops()
      @stage = :mixed
      [:error(:not_clear)]
    }
    :loaded(load) => load.move_to(weight, level.is_held).map(change => Reply.change(change, bag))
    :refused => []
    :clear if @zero.standing is :low => {
      @platform = :refused
      [:error(:below_zero)]
    }
    :clear if @lot.is_full() => {
      @platform = :refused
      [:error(:lot_full)]
    }
    :clear => {
      @platform = :loaded(Load.new(weight, level.is_held))
      [:change(:added(weight), bag)]
    }
  }
}

// Whether a level of `weight` brings on what may belong to the next load.
fn Desk.is_mixed_by(self, weight: Gross, is_held: Bool) -> Bool {
  :loaded(load) = @platform else return false
  if @is_lot() { return load.is_withdrawn_at(weight, is_held) }
  @stage is :closed and load.is_reloaded_at(weight, is_held)
}

// Handles a level with no sack on the platform, which lists the load if there was one.
fn Desk.clear(edit self, level: Settled) -> List<Reply> {
  var replies = List<Reply>()
  @stage = :open
  if replace(edit @platform, :clear) is :loaded(load) { replies = @list(load) }

  before = @zero.standing
  @zero.follow(level)
  if @zero.standing != before { replies.push(:zero(@zero.standing)) }
  if @waiting.take() is some(next) { replies.append(@begin(next)) }
  replies
}

// Lists a load that has come off. That ends its delivery, unless it's a lot.
fn Desk.list(edit self, load: Load) -> List<Reply> {
  if @lot_mark() is some(mark) {
    before = @lot.lines.size
    @lot.add(load.final_sacks())
    entries = @lot.lines[before..].map(line => line.entry(mark.bag))
    return [:lines(before + 1, entries), subtotal(@lot, mark)]
  }

  [close(load, @mark.take())]
}

fn subtotal(lot: Lot, mark: Mark) -> Reply {
  paid = lot.receipt(mark.bag)
  :subtotal(mark.name, paid.sacks(), paid.net)
}

fn close(load: Load, mark: Mark?) -> Reply {
  // A marked load is listed in full, under its own name and with its own bags.
  claim if mark is some(marked) {
    result is :receipt(name, paid)
      and name == marked.name
      and paid.entries.sum(entry => entry.gross) == load.sacks.sum()
      and paid.entries.map(entry => entry.gross) == load.final_sacks()
      and paid.entries.all(entry => entry.net == entry.gross - entry.sacks * marked.bag)
  }

  Mark { name, bag, .. } = mark else return :unmarked(load.sacks.sum())
  :receipt(name, Receipt.new(load.final_sacks(), bag))
}
