// One buying counter: its scale's platform, and the delivery that's being weighed.
import ./levels { LevelFilter }
import ./load { Load }
import ./protocol { Mark, Reply, Request }
import ./receipt { Receipt }
import ./settling { Rate, Settled }
import ./zero { Zero }
import ./weights

// A load is refused if the scale was low when it went on, since it would weigh short.
type Platform = clear | loaded(Load) | refused

pub type Counter {
  filter: LevelFilter,
  zero: Zero = Zero.new(),
  mark: Mark? = none,  // whose delivery this is, until its total is sent
  platform: Platform = :clear,
}

pub fn Counter.new(rate: Rate) -> Counter { Counter { filter: LevelFilter.new(rate) } }

pub fn Counter.handle(edit self, request: Request) -> List<Reply> {
  match request {
    :reading(grams) => {
      var replies = List<Reply>()
      for level in @filter.read(grams) { replies.append(@weigh(level)) }
      replies
    }
    :out_of_range => {
      @filter.interrupt()
      [:error(:out_of_range)]
    }
    :mark(mark) => @begin(mark)
    :bad_mark => {
      // The buyer has moved on, so the next sacks mustn't go to a mark that was still waiting.
      if @platform is not :loaded(_) { @mark = none }
      [:error(:bad_mark)]
    }
  }
}

// A mark may come after the first sacks, since farmers don't wait for the buyer to type.
fn Counter.begin(edit self, mark: Mark) -> List<Reply> {
  // Sacks that are being weighed for one farmer never pass to another.
  spec is_busy = old @mark is not none and old @platform is :loaded(_)

  claim @mark == if is_busy { old @mark } else { some(mark) }

  if @mark is not none and @platform is :loaded(_) { return [:error(:busy)] }
  @mark = mark
  if @zero.standing is :ok {
    [:ready(mark.name)]
  } else {
    [:ready(mark.name), :zero(@zero.standing)]
  }
}

fn Counter.weigh(edit self, level: Settled) -> List<Reply> {
  // The zero point moves only to a level within the limit, and that leaves the platform clear.
  claim @zero.grams == old @zero.grams
    or (@zero.grams == level.grams
      and level.grams.abs() <= weights.zero_limit
      and @platform is :clear)

  // The platform is clear exactly when it holds less than a sack.
  claim (@platform is :clear) == (level.grams - old @zero.grams < weights.lightest_sack)

  // No load is started on a scale that reads low.
  claim if old @zero.standing is :low and old @platform is not :loaded(_) {
    @platform is not :loaded(_)
  }

  weight = @zero.gross(level) else return @clear(level)
  bag = @mark?.bag
  match edit @platform {
    :loaded(load) => load.move_to(weight, level.is_held).map(change => Reply.change(change, bag))
    :refused => []
    :clear if @zero.standing is :low => {
      @platform = :refused
      [:error(:below_zero)]
    }
    :clear => {
      @platform = :loaded(Load.new(weight, level.is_held))
      [:change(:added(weight), bag)]
    }
  }
}

// Handles a level with no sack on the platform, which ends the delivery if there was a load.
fn Counter.clear(edit self, level: Settled) -> List<Reply> {
  var replies = List<Reply>()
  if replace(edit @platform, :clear) is :loaded(load) { replies.push(close(load, @mark.take())) }

  before = @zero.standing
  @zero.follow(level)
  if @zero.standing != before { replies.push(:zero(@zero.standing)) }
  replies
}

fn close(load: Load, mark: Mark?) -> Reply {
  // A marked load is listed in full, under its own name and with its own bags.
  claim if mark is some(marked) {
    result is :receipt(name, paid)
      and name == marked.name
      and paid.entries.sum(entry => entry.gross) == load.sacks.sum()
      and paid.entries.map(entry => entry.gross) == load.final_sacks()
      and paid.entries.all(entry => entry.net == entry.gross - entry.sacks * marked.bag)
  }

  Mark { name, bag } = mark else return :unmarked(load.sacks.sum())
  :receipt(name, Receipt.new(load.final_sacks(), bag))
}
