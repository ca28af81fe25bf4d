// Compares a lot's commands with a plain model.
import ../weights { Bag }
import ./driving { held, new_lot }

// With so few numbers, a correction often names a line that's there.
type Few = Int where 0 <= it <= 4

type Deed =
  | start(Bag)
  | mistype
  | put(Few)
  | lift
  | reject(Few)
  | keep(Few)
  | bags(Few, Few)
  | end
  | cancel

// README.md's rules for lots, for loads that are lifted off all at once.
type ModelLot {
  bag: Int? = none,
  on: List<Int> = [],
  grosses: List<Int> = [],
  counts: List<Int> = [],
  rejected: Set<Int> = Set(),
}

fn ModelLot.weights(self, at: Int, bag: Int) -> Text {
  tare = @counts[at] * bag
  "gross={@grosses[at]} tare={tare} net={@grosses[at] - tare}"
}

fn ModelLot.line(self, at: Int, bag: Int) -> Text {
  "LINE {at + 1} sacks={@counts[at]} {@weights(at, bag)}"
}

fn ModelLot.total(self, bag: Int) -> Text {
  var sacks = 0, gross = 0
  for at, count in @counts {
    if @rejected.has(at) { continue }
    sacks += count
    gross += @grosses[at]
  }

  "TOTAL ana sacks={sacks} net={gross - sacks * bag}"
}

fn ModelLot.mark(edit self, bag: Int?) -> List<Text> {
  is_busy = @bag is not none and @on.size + @grosses.size > 0
  if not is_busy { @bag = bag }
  [if bag is none { "ERROR bad_mark" } else if is_busy { "ERROR busy" } else { "READY ana" }]
}

fn ModelLot.lift(edit self) -> List<Text> {
  load = replace(edit @on, [])
  if load.is_empty() { return [] }
  bag = @bag else return ["UNMARKED gross={load.sum()}"]
  var replies = List<Text>()
  for gross in load {
    @grosses.push(gross)
    @counts.push(if gross > 80_000 { 2 } else { 1 })
    replies.push(@line(@grosses.size - 1, bag))
  }

  replies + ["SUB{@total(bag)}"]
}

fn ModelLot.correct(edit self, number: Int, is_rejected: Bool, count: Int?) -> List<Text> {
  bag = @bag else return ["ERROR no_lot"]
  at = number - 1
  gross = @grosses.get(at) else return ["ERROR bad_edit"]
  if count is some(sacks) {
    if @rejected.has(at) or sacks < 1 or sacks * 5_000 > gross { return ["ERROR bad_edit"] }
    @counts[at] = sacks
  }

  if is_rejected { @rejected.add(at) } else { @rejected.swap_remove(at) }
  reply = if is_rejected { "REJECTED {number} gross={gross}" } else { @line(at, bag) }
  [reply, "SUB{@total(bag)}"]
}

fn ModelLot.finish(edit self, is_paid: Bool) -> List<Text> {
  bag = @bag else return ["ERROR no_lot"]
  if not @on.is_empty() { return ["ERROR busy"] }
  var list = List<Text>()
  for at, count in @counts {
    kind = if count == 1 { "SACK" } else { "PILE sacks={count}" }
    if not @rejected.has(at) { list.push("{kind} {@weights(at, bag)}") }
  }

  list.push(@total(bag))
  self = ModelLot {}
  if is_paid { list } else { ["CANCELED ana"] }
}

test "a lot agrees with a plain model, whatever the buyer does" (deeds: List<Deed>) {
  var terminal = new_lot(), model = ModelLot { bag: 700 }
  for deed in [Deed.put(1), :put(4), :lift] + deeds + [:lift, :end] {
    match deed {
      :start(bag) => expect terminal.send("LOT ana {bag}") == model.mark(bag)
      :mistype => expect terminal.send("LOT ana") == model.mark(none)
      :put(which) => if model.on.size < 20 {
        model.on.push([5_000, 14_999, 15_000, 80_000, 80_001][which])
        expect terminal.show(held([model.on.sum()])) is [added] and added.starts_with("ADDED")
      }
      :lift => expect terminal.show(held([0])) == model.lift()
      :reject(n) => expect terminal.send("REJECT {n}") == model.correct(n, true, none)
      :keep(n) => expect terminal.send("KEEP {n}") == model.correct(n, false, none)
      :bags(n, count) => expect terminal.send("BAGS {n} {count}") == model.correct(n, false, count)
      :end => expect terminal.send("END") == model.finish(is_paid: true)
      :cancel => expect terminal.send("CANCEL") == model.finish(is_paid: false)
    }
  }
}
