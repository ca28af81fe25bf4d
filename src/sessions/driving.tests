// Drives a counter as a terminal does, by the lines of the protocol. Every test in this folder goes
// through `send` and `show`.
import ../counter { Counter }
import ../protocol
import ../settling { Rate }
import ./lists { list_in }

// A level, and how many readings it lasts.
pub data Stretch { grams: Int, count: Size }

pub fn held(levels: [Int]) -> List<Stretch> { levels.map(grams => Stretch { grams, count: 30 }) }

// These settle, but aren't held.
pub fn brief(levels: [Int]) -> List<Stretch> { levels.map(grams => Stretch { grams, count: 15 }) }

pub type Terminal { pub readonly counter: Counter }

pub fn Terminal.new(rate: Rate = 10) -> Terminal { Terminal { counter: Counter.new(rate) } }

// Sends a line, `count` times over, and returns the lines that come back.
pub fn Terminal.send(edit self, line: Str, count: Size = 1) -> List<Text> {
  request = protocol.parse(line) else panic("not a request")
  var text = ""
  for _ in 0..count {
    for reply in @counter.handle(request) { text.add(protocol.format(reply)) }
  }

  text.lines().map(each => "{each}")
}

// Sends the readings of these stretches.
pub fn Terminal.show(edit self, stretches: [Stretch]) -> List<Text> {
  var replies = List<Text>()
  for Stretch { grams, count } in stretches { replies.append(@send("{grams}", count)) }
  replies
}

// Shows these levels briefly, and then presses the key. Returns the replies to both.
pub fn Terminal.press_at(edit self, levels: [Int]) -> List<Text> {
  @show(brief(levels)) + @send("WEIGH")
}

fn terminal_marked(mark: Str) -> Terminal {
  var terminal = Terminal.new()
  _ = terminal.show(held([0]))
  expect terminal.send(mark) == ["READY ana"]
  terminal
}

// A terminal at which ana's delivery has got as far as these stretches.
pub fn delivery_after(stretches: [Stretch]) -> Terminal {
  var terminal = terminal_marked("DELIVERY ana 700")
  _ = terminal.show(stretches)
  terminal
}

// A terminal at which ana's lot has just been marked.
pub fn new_lot() -> Terminal { terminal_marked("LOT ana 700") }

// Plays a script on a new connection, and returns the replies. A number is a level that's held.
pub fn play(script: [Str]) -> Text {
  var terminal = Terminal.new(), replies = List<Text>()
  for line in script {
    replies.append(
      if line.to_int() is some(grams) { terminal.show(held([grams])) } else { terminal.send(line) }
    )
  }

  replies.join("\n")
}

// The list and the total that ana's delivery gets after these stretches.
pub fn list_after_stretches(stretches: [Stretch]) -> List<Text> {
  var terminal = delivery_after([])
  list_in(terminal.show(stretches))
}

// The same, for levels that are each held.
pub fn list_after(levels: [Int]) -> List<Text> { list_after_stretches(held(levels)) }

// The same, with one brief level among them. It may be a lean, a partial lift or a quick swap.
pub fn list_after_brief(before: [Int], briefly: Int, after: [Int]) -> List<Text> {
  list_after_stretches(held(before) + brief([briefly]) + held(after))
}
