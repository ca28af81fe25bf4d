// What has to hold whatever the scale shows.
import ../weights { Bag }
import ./driving { Stretch, Terminal, brief, held, new_lot }
import ./lists { field }

type Kilograms = Int where -10 <= it <= 300
type Offset = Int where -300 <= it <= 300
type Action = mark(Bag) | hold(Kilograms, Offset) | pause(Kilograms, Offset) | clear(Offset)

test "the printed total adds up, and is never more than was on the platform" (
  actions: List<Action>,
) {
  var terminal = Terminal.new(5), highest = 0, listed_net = 0, listed_gross = 0
  for action in actions + [:clear(0)] {
    (sent, count) = match action {
      :mark(bag) => ("DELIVERY ana {bag}", 1)
      :hold(kilograms, grams) => ("{kilograms * 1000 + grams}", 15)
      :pause(kilograms, grams) => ("{kilograms * 1000 + grams}", 5)
      :clear(grams) => ("{grams}", 15)
    }

    if sent.to_int() is some(grams) { highest = max(highest, grams) }
    for line in terminal.send(sent, count) {
      if line.starts_with("SACK") or line.starts_with("PILE") {
        expect field(line, "net") == field(line, "gross") - field(line, "tare")
        listed_net += field(line, "net")
        listed_gross += field(line, "gross")
      } else if line.starts_with("TOTAL") {
        expect field(line, "net") == listed_net
        expect listed_gross <= highest + 250
        highest = 0
        listed_net = 0
        listed_gross = 0
      }
    }
  }
}

test "whatever the scale shows, no load of a lot is more than was on it, or is lost" (
  actions: List<Action>,
) {
  var terminal = new_lot(), highest = 0, nets = List<Int>()
  for action in actions + [:clear(0)] {
    stretches = match action {
      :mark(_) => List<Stretch>()
      :hold(kilograms, grams) => held([kilograms * 1000 + grams])
      :pause(kilograms, grams) => brief([kilograms * 1000 + grams])
      :clear(grams) => held([grams])
    }

    var load = 0
    for stretch in stretches { highest = max(highest, stretch.grams) }
    for line in terminal.show(stretches) {
      expect not line.starts_with("WITHDRAWN")
      if line.starts_with("LINE") {
        nets.push(field(line, "net"))
        load += field(line, "gross")
        expect line.starts_with("LINE {nets.size} ")
      } else if line.starts_with("SUBTOTAL") {
        expect field(line, "net") == nets.sum() and load <= highest + 250
        highest = 0
      }
    }
  }

  expect terminal.send("END").map(line => field(line, "net")) == nets + [nets.sum()]
}
