// One buying counter: its scale's platform, and the delivery that's being weighed.
import ./levels { LevelFilter }
import ./load { Load }
import ./protocol { Mark, Reply, Request }
import ./receipt { Receipt }
import ./settling { Rate, Settled }
import ./weights { Gross }

pub type Counter {
  filter: LevelFilter,
  mark: Mark? = none,  // whose delivery this is, until its total is sent
  load: Load? = none,  // none while the platform is clear
}

pub fn Counter.new(rate: Rate) -> Counter { Counter { filter: LevelFilter.new(rate) } }

pub fn Counter.handle(edit self, request: Request) -> List<Reply> {
  match request {
    :reading(grams) => {
      var replies = List<Reply>()
      for level in @filter.read(grams) { replies.append(@weigh(level)) }
      replies
    }
    :out_of_range => {
      @filter.interrupt()
      [:error(:out_of_range)]
    }
    :mark(mark) => [@begin(mark)]
    :bad_mark => {
      // The buyer has moved on, so the next sacks mustn't go to a mark that was still waiting.
      if @load is none { @mark = none }
      [:error(:bad_mark)]
    }
  }
}

// A mark may come after the first sacks, since farmers don't wait for the buyer to type.
fn Counter.begin(edit self, mark: Mark) -> Reply {
  // Sacks that are being weighed for one farmer never pass to another.
  spec is_busy = old @mark is not none and old @load is not none

  claim @mark == if is_busy { old @mark } else { some(mark) }

  if @mark is not none and @load is not none { return :error(:busy) }
  @mark = mark
  :ready(mark.name)
}

fn Counter.weigh(edit self, level: Settled) -> List<Reply> {
  weight = Gross.of(level.grams) else return @clear()
  bag = @mark?.bag
  edit load = @load else {
    @load = Load.new(weight)
    return [:change(:added(weight), bag)]
  }

  load.move_to(weight, level.is_held).map(change => Reply.change(change, bag))
}

// Ends the delivery, if there was a load.
fn Counter.clear(edit self) -> List<Reply> {
  load = @load.take() else return []
  mark = @mark.take() else return [:unmarked(load.sacks.sum())]
  [:receipt(mark.name, Receipt.new(load.final_sacks(), mark.bag))]
}
