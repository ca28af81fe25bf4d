// One buying counter. It turns its scale's readings into levels for the desk, and passes on the
// terminal's other requests.
part claims/counter

import ./desk {
  Desk, Platform, final_reply, is_list, is_of_lot, is_paid, joins_lot, keeps_put_backs,
  stays_closed,
}
import ./levels { LevelFilter }
import ./light_sacks { quick_drop }
import ./load { Load }
import ./protocol { Reply, Request }
import ./settling { Rate, Settled }
import ./weights { Reading, lightest_sack, tolerance }

pub type Counter {
  filter: LevelFilter,
  desk: Desk = Desk.new(),
  // The levels that have been held since the load went on.
  held: ProofOnly<List<Reading>> = proof_only([]),
}
  // A load always adds up to one of those levels, so no lean adds a gram to it.
  claim if @desk.platform is :loaded(load) { @held.has(load.total() + @desk.zero.grams) }

  // The desk keeps up with the last level that counted.
  claim fits(@desk.platform, @filter.counted - @desk.zero.grams)
  claim if @desk.platform is :loaded(load) and @desk.stage is not :mixed {
    @filter.counted - @desk.zero.grams <= load.level() + tolerance
  }

pub fn Counter.new(rate: Rate) -> Counter { Counter { filter: LevelFilter.new(rate) } }

pub fn Counter.handle(edit self, request: Request) -> List<Reply> {
  // Each reading goes through `read`, as does the level that the key takes, and nothing else weighs
  // anything. Nothing else ends a delivery either, unless it's a lot.
  claim never uses Desk.weigh except [Counter.read]
  claim never uses Load.new except [Desk.weigh]
  claim never uses Load.move_to except [Desk.weigh]
  claim if request is :reading(grams) { last Counter.read(_, grams) returned result }
  claim if request is not :weigh {
    Counter.read.calls.size == if request is :reading(_) { 1 } else { 0 }
  }

  claim if request is not :reading(_) | :weigh {
    identical(@desk.platform, old @desk.platform)
      and @desk.zero == old @desk.zero
      and result.all(reply => reply is not :change(_, _))
      and (result.all(reply => not is_list(reply))
        or (request is :command(:end) and (old @desk).is_lot()))
  }

  // Only the key skips the wait for a level to be held, and a malformed press changes nothing.
  claim never uses settling.Window.skip_wait except [Counter.weigh_now]
  claim Counter.weigh_now.calls.size == if request is :weigh { 1 } else { 0 }
  claim if request is :weigh { last Counter.weigh_now returned result }
  claim if request is :bad_weigh { result is [:error(:bad_edit)] and identical(self, old self) }

  // A marked delivery that's on the platform keeps its mark until it's listed.
  claim if request is not :reading(_)
      and old @desk.platform is :loaded(_)
      and old @desk.mark is not none {
    @desk.mark == old @desk.mark
  }

  // A mark closes a marked delivery just when something is off it, and then waits. A lot is never
  // closed.
  claim if request is :mark(next)
      and @desk.platform is :loaded(load)
      and old @desk.mark is not none {
    if (old @desk).is_lot() or (old @desk.stage is :open and load.stops.is_empty()) {
      result is [:error(:busy)] and @desk.stage == old @desk.stage
    } else {
      result == [:waiting(next.name)] and @desk.waiting == next and @desk.stage is not :open
    }
  } else {
    @desk.stage is :open
      or old @desk.stage is not :open
      or (@desk.is_lot() and @desk.stage is :mixed)
  }

  // A malformed mark cancels the waiting one, and no reading does.
  claim if request is :bad_mark { @desk.waiting is none }
  claim if request is :reading(_) | :out_of_range | :weigh and @desk.platform is :loaded(_) {
    @desk.waiting == old @desk.waiting
  }

  // Whatever comes, a closed delivery keeps its mark and its sacks, or is listed at their weight.
  // So the waiting mark gets its turn only with the platform clear. A lot's mixed load keeps its
  // sacks too.
  claim if old @desk.stage is not :open and old @desk.platform is :loaded(load) {
    if @desk.platform is :loaded(now) {
      @desk.stage is not :open and @desk.mark == old @desk.mark and now.reported == load.reported
    } else if (old @desk).is_lot() {
      joins_lot(old @desk, @desk, result)
    } else {
      @desk.platform is :clear
        and @desk.mark == old @desk.waiting
        and is_paid(result[0], load, old @desk.mark)
    }
  }

  // Only the buyer's commands change a line of a lot, or take away the mark of one that's begun.
  claim if request is :reading(_) | :weigh { joins_lot(old @desk, @desk, result) }
  claim if request is :command(command) { last Desk.obey(_, command) returned result }
  claim Desk.obey.calls.size == if request is :command(_) { 1 } else { 0 }
  claim if request is :mark(_) | :bad_mark | :out_of_range {
    @desk.lot.lines == old @desk.lot.lines and not result.any(reply => is_of_lot(reply))
  }

  claim if request is :mark(_) | :bad_mark | :out_of_range and not @desk.lot.lines.is_empty() {
    @desk.mark == old @desk.mark and result is [:error(_)]
  }

  // No line loses its number or its gross weight until the buyer ends or cancels the lot.
  claim if request is not :command(:end | :cancel) {
    @desk.lot.lines.size >= old @desk.lot.lines.size
      and every at, line in old @desk.lot.lines { @desk.lot.lines[at].gross == line.gross }
  }

  // After a reading that's out of range, settling starts again.
  claim if request is :out_of_range { @filter.window.readings.is_empty() }

  match request {
    :reading(grams) => @read(grams)
    :out_of_range => {
      @filter.interrupt()
      [:error(:out_of_range)]
    }
    :mark(mark) => @desk.begin(mark)
    :bad_mark => {
      @desk.cancel_mark()
      [:error(:bad_mark)]
    }
    :command(command) => @desk.obey(command)
    :weigh => @weigh_now()
    :bad_weigh => [:error(:bad_edit)]
  }
}

// Has the level that the scale is showing count as held. Only the wait for that is skipped, and not
// the settling, so a scale that's still moving has no weight to take.
fn Counter.weigh_now(edit self) -> List<Reply> {
  // A press takes just a level that has settled with a sack on the platform, which is then held.
  // Any other changes nothing.
  claim if (old @filter).level() is some(shown)
      and shown.grams - old @desk.zero.grams >= (old @desk).least_sack() {
    result is [.., :held]
      and @filter.level() is some(now)
      and now.is_held
      and now.grams == shown.grams
  } else {
    result is [:error(:no_weight)] and identical(self, old self)
  }

  // If that level wasn't held yet, it's weighed once, and gets the replies that a reading would.
  claim Counter.read.calls.size <= 1
  claim if (old @filter).level() is some(shown) and not shown.is_held and result is [.., :held] {
    last Counter.read(_, shown.grams) returned replies
      and result == replies + [:held]
      and @filter.counted == shown.grams
  }

  // If it was, nothing changes. So a second press changes nothing.
  claim if (old @filter).level() is some(shown) and shown.is_held {
    identical(self, old self) and result.size == 1
  }

  // A press never ends a load or moves the zero point under one, or changes a mark or a lot's line.
  claim if old @desk.platform is :loaded(_) {
    @desk.platform is :loaded(_) and @desk.zero == old @desk.zero
  }

  claim not result.any(reply => is_list(reply))
    and @desk.mark == old @desk.mark
    and @desk.waiting == old @desk.waiting
    and @desk.lot.lines == old @desk.lot.lines

  level = @filter.level() else return [:error(:no_weight)]
  if @desk.weight_at(level) is none { return [:error(:no_weight)] }
  if level.is_held { return [:held] }

  @filter.skip_wait(level)
  @read(level.grams) + [:held]
}

fn Counter.read(edit self, reading: Reading) -> List<Reply> {
  claim @filter.window.readings
    == (old @filter.window.readings + [reading]).last_items(@filter.window.readings.size)
  claim @filter.window.readings.size
    >= min(old @filter.window.readings.size + 1, settling.hold_seconds * @filter.window.rate)

  // The desk is told only of the levels that the filter lets through.
  claim before Desk.weigh(_, level) {
    last LevelFilter.read returned counted and counted.has(level)
  }

  // Unless the scale's level counts, a reading gets no reply and changes nothing.
  claim if not counts(old @filter, @filter, old @desk) {
    result.is_empty() and identical(@desk, old @desk)
  }

  // The loop keeps these rules from its first level on. They're in claims/counter.stet.
  claim keeps_rules(old self, @filter, @desk, result)
  claim @held == if @desk.platform is :loaded(_) { old @held + held_now(@filter) } else { [] }

  var replies = List<Reply>()
  drop = quick_drop(@desk.least_sack())
  counted = @desk.levels_to_weigh(@filter.read(reading, drop))
  spec held = @held + held_now(@filter)
  for at, level in counted {
    spec previous = if at == 0 { old @filter.counted } else { counted[at - 1].grams }

    invariant if at == 0 {
      replies.is_empty() and identical(@desk, old @desk)
    } else {
      keeps_rules(old self, @filter, @desk, replies)
    }

    invariant keeps_up(@desk, previous, held, is_pause: 0 < at < counted.size)

    prove at == 0 or level.grams >= previous + lightest_sack
    prove if at == counted.size - 1 {
      (level.is_held and held.has(level.grams))
        or (at == 0 and not level.is_held and level.grams <= previous - drop)
    }

    replies.append(@desk.weigh(level))
  }

  @held = proof_only(if @desk.platform is :loaded(_) { held } else { [] })
  replies
}
