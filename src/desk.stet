// The buyer's desk, which keeps a delivery's mark, its load and its lot. It's told of levels, and
// never sees a reading.
part commands, claims/desk

import ./light_sacks { Least }
import ./load { Load }
import ./lot { Lot }
import ./protocol { Command, Mark, Reply }
import ./receipt { Receipt }
import ./settling { Settled }
import ./zero { Zero }
import ./weights { Gross, Weight, lightest_sack, tolerance }

// A load is refused if the scale was low when it went on, since it would weigh short. So is one
// that went on when its lot was full.
pub type Platform = clear | loaded(Load) | refused

// A delivery is `closed` by a mark that comes while it's being unloaded, and nothing joins or
// leaves it after that. If weight still goes on, it's `mixed` with what may be the next farmer's
// sacks. A lot is never closed, but its load is mixed by a level that would withdraw sacks.
pub type Stage = open | closed | mixed

pub type Desk {
  pub readonly zero: Zero = Zero.new(),
  pub readonly mark: Mark? = none,  // whose delivery this is, until its total is sent
  pub readonly platform: Platform = :clear,
  pub readonly stage: Stage = :open,
  pub readonly waiting: Mark? = none,  // whose delivery follows one that's closed
  pub readonly lot: Lot = Lot.new(),   // It has lines only while the mark is a lot's.
}
  claim if @stage is :open { @waiting is none } else { @mark is not none }
  claim if @stage is not :open {
    @platform is :loaded(load) and load.stops.is_empty() == (@stage is :mixed)
  }

  claim if @is_lot() { @stage is not :closed and @waiting is none } else { @lot.lines.is_empty() }

pub fn Desk.new() -> Desk { Desk {} }

pub fn Desk.is_lot(self) -> Bool { @mark is some(mark) and mark.is_lot }

fn Desk.lot_mark(self) -> Mark? {
  if @is_lot() { @mark } else { none }
}

// The least that counts as a sack just now, with or without a load on.
pub fn Desk.least_sack(self) -> Least {
  if @platform is :loaded(load) { load.least_sack() } else { lightest_sack }
}

// What's on the platform at this level, or none if it's clear.
pub fn Desk.weight_at(self, level: Settled) -> Weight? { @zero.weight_at(level, @least_sack()) }

// Whether anything has been weighed that has yet to get its total.
fn Desk.has_coffee(self) -> Bool { @platform is :loaded(_) or not @lot.lines.is_empty() }

// A mark may come after the first sacks, since farmers don't wait for the buyer to type.
pub fn Desk.begin(edit self, mark: Mark) -> List<Reply> {
  // Sacks that are being weighed for one farmer never pass to another.
  spec is_busy = old @mark is not none and (old @platform is :loaded(_) or old @lot.lines.size > 0)

  claim @mark == if is_busy { old @mark } else { some(mark) }

  if @is_lot() and @has_coffee() { return [:error(:busy)] }
  if @mark is not none and @platform is :loaded(load) {
    if @stage is :open {
      if load.stops.is_empty() { return [:error(:busy)] }
      @stage = :closed
    }

    @waiting = mark
    return [:waiting(mark.name)]
  }

  @mark = mark
  if @zero.standing is :ok {
    [:ready(mark.name)]
  } else {
    [:ready(mark.name), :zero(@zero.standing)]
  }
}

// Takes a malformed mark. The buyer has moved on, so the next sacks mustn't go to a mark that was
// still waiting.
pub fn Desk.cancel_mark(edit self) {
  if not @has_coffee() { @mark = none }
  @waiting = none
}

// Leaves out the pauses on the way up if sacks are off, and the last level withdraws none of them.
// They're only being put back, so there's no new sack for a pause to separate, and one that's a
// lean would withdraw them.
pub fn Desk.levels_to_weigh(self, take levels: List<Settled>) -> List<Settled> {
  if levels is [_, .., last] and @platform is :loaded(load) and @weight_at(last) is some(weight) {
    if not load.stops.is_empty() and load.move_for(weight, is_held: true) is not :withdrawal {
      return [last]
    }
  }

  levels
}

pub fn Desk.weigh(edit self, level: Settled) -> List<Reply> {
  // The zero point moves only to a level within the limit, and that leaves the platform clear.
  claim @zero.grams == old @zero.grams
    or (@zero.grams == level.grams
      and level.grams.abs() <= weights.zero_limit
      and @platform is :clear)

  // The platform is clear just when it shows under 5 kg, and under the least that a sack which is
  // still on may show.
  claim (@platform is :clear) == (level.grams - old @zero.grams < (old self).least_sack())

  // No load is started on a scale that reads low.
  claim if old @zero.standing is :low and old @platform is not :loaded(_) {
    @platform is not :loaded(_)
  }

  // Nor is one started for a lot that has a thousand lines.
  claim if old @lot.lines.size >= 1_000 and old @platform is not :loaded(_) {
    @platform is not :loaded(_)
  }

  // Any other load is weighed.
  claim if @platform is :refused {
    old @platform is :refused
      or (old @platform is :clear and (old @zero.standing is :low or old @lot.lines.size >= 1_000))
  }

  // The scale counts as low from a level below the limit until it's within the limit again.
  claim if @platform is :clear {
    (@zero.standing is :low)
      == (level.grams < -weights.zero_limit
        or (old @zero.standing is :low and level.grams > weights.zero_limit))
  } else {
    @zero == old @zero
  }

  // A load is given this level, less the zero point, and no other weight.
  claim before Load.new(first, is_held, _) {
    first == level.grams - old @zero.grams and is_held == level.is_held
  }

  claim before Load.move_to(_, weight, is_held) {
    weight == level.grams - old @zero.grams and is_held == level.is_held
  }

  // Only clearing a load makes a list, or uses up the mark. A lot's load joins the lot instead.
  claim joins_lot(old self, self, result)
  claim if old @platform is :loaded(load) and @platform is :clear and not (old self).is_lot() {
    result.count(reply => is_list(reply)) == 1
      and identical(result[0], final_reply(load, (old @zero).lying_at(level), old @mark))
      and @mark == old @waiting
  } else {
    result.count(reply => is_list(reply)) == 0 and @mark == old @mark and @waiting == old @waiting
  }

  claim keeps_put_backs(old self, self, result, level)
  claim if @platform is :loaded(load) and @stage is not :mixed {
    follows(old @platform, load, level.grams - @zero.grams, level.is_held)
  }

  claim stays_closed(old self, self)

  // A rise of less than a sack adds none, and nor does any level once the load is mixed.
  claim if old @platform is :loaded(load)
      and (old @stage is :mixed
        or level.grams - old @zero.grams - load.level() < lightest_sack - tolerance) {
    not result.any(reply => reply is :change(:added(_), _))
  }

  // No level takes a sack's weight out of a lot's load, except for the spills while its sacks were
  // off. The one that mixes it takes nothing.
  claim if @is_lot() and old @platform is :loaded(load) and @platform is :loaded(now) {
    (now.total() > load.total() - lightest_sack
        or load.is_all_undone_at(level.grams - old @zero.grams))
      and (@stage is :open or now.reported == load.reported)
  }

  // It's mixed just by a level that would have withdrawn sacks, which gets only an error.
  claim if @is_lot()
      and old @stage is :open
      and old @platform is :loaded(load)
      and (old self).weight_at(level) is some(weight) {
    if load.move_for(weight, level.is_held) is :withdrawal {
      @stage is :mixed and not load.stops.is_empty() and result is [:error(:not_clear)]
    } else {
      @stage is :open
    }
  }

  weight = @weight_at(level) else return @clear(level)
  bag = @mark?.bag
  is_mixing = @is_mixed_by(weight, level.is_held)
  match edit @platform {
    :loaded(_) if @stage is :mixed => []
    :loaded(load) if is_mixing => {
      // Some of the drops so far may have been the next load's, so none of them can cut a pile.
      load.forget_stops()
      @stage = :mixed
      [:error(:not_clear)]
    }
    :loaded(load) => load.move_to(weight, level.is_held).map(change => Reply.change(change, bag))
    :refused => []
    :clear if @zero.standing is :low => {
      @platform = :refused
      [:error(:below_zero)]
    }
    :clear if @lot.is_full() => {
      @platform = :refused
      [:error(:lot_full)]
    }
    :clear => {
      @platform = :loaded(Load.new(Gross(weight), level.is_held, @zero.lying))
      [:change(:added(Gross(weight)), bag)]
    }
  }
}

// Whether a level of `weight` brings on what may belong to the next load.
fn Desk.is_mixed_by(self, weight: Weight, is_held: Bool) -> Bool {
  :loaded(load) = @platform else return false
  if load.stops.is_empty() or not (@is_lot() or @stage is :closed) { return false }
  match load.move_for(weight, is_held) {
    :withdrawal => true
    :some_back(_, _) | :all_back(_) => @stage is :closed
    :nothing | :top_up | :lift | :creep => false
  }
}

// Handles a level with no sack on the platform, which lists the load if there was one.
fn Desk.clear(edit self, level: Settled) -> List<Reply> {
  var replies = List<Reply>()
  waiting = @waiting.take()
  @stage = :open
  if replace(edit @platform, :clear) is :loaded(load) {
    replies = @list(load, @zero.lying_at(level))
  }

  before = @zero.standing
  @zero.follow(level)
  if @zero.standing != before { replies.push(:zero(@zero.standing)) }
  if waiting is some(next) { replies.append(@begin(next)) }
  replies
}

// Lists a load that has come off and has `left` some grams. That ends its delivery, unless it's a
// lot.
fn Desk.list(edit self, load: Load, left: Int) -> List<Reply> {
  proved require @platform is :clear

  // A lot's load is split into lines just as any other is.
  claim if (old self).is_lot() {
    result is [:lines(_, rows), _]
      and rows.map(row => row.gross) == load.final_sacks(left)
      and rows.all(row => row.sacks == weights.fewest_bags(row.gross))
  }

  if @lot_mark() is some(mark) {
    before = @lot.lines.size
    @lot.add(load.final_sacks(left))
    rows = @lot.lines[before..].map(line => line.row(mark.bag))
    return [:lines(before + 1, rows), subtotal(@lot, mark)]
  }

  [final_reply(load, left, @mark.take())]
}

// The list of a load that isn't a lot's, or `UNMARKED` if it has no mark.
pub fn final_reply(load: Load, left: Int, mark: Mark?) -> Reply {
  // A marked load is listed in full, under its own name and with its own bags.
  claim if mark is some(marked) {
    result is :receipt(name, paid)
      and name == marked.name
      and paid.rows.sum(row => row.gross) == load.total()
      and paid.rows.map(row => row.gross) == load.final_sacks(left)
      and paid.rows.all(row => row.net == row.gross - row.sacks * marked.bag)
  }

  Mark { name, bag, .. } = mark else return :unmarked(load.gross())
  :receipt(name, Receipt.new(load.final_sacks(left), bag))
}
