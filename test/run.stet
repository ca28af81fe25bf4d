// Runs the built server, for what a simulation can't show: real sockets, many scales and the
// largest loads. It's given the program's path in PROGRAM and a free port in PORT.
import exec
import net
import settings
import unix

fn main() {
  program = Env.get("PROGRAM") else panic("PROGRAM isn't set")
  port = settings.port("PORT") else panic("PORT isn't set")
  command = exec.any_program(program, ["--listen", "127.0.0.1:{port}"])
  :started(server) = exec.start(command, exec.Start { output: :pipe, error: :inherit })
    else panic("the server didn't start")
  if Exec.stream(server, :output)?.next() is none { panic("the server didn't start") }

  serve_many_scales(port)
  weigh_largest_load(port)
  separate_most_piles(port)
  put_back_largest_load(port)
  lift_most_short_sacks(port)
  close_largest_load(port)
  press_key_for_largest_load(port)
  correct_largest_lot(port)
  listen_for_a_day(port)

  // On Windows, :term is a kill.
  stopped = exec.stop(server, :term, 10s)
  if stopped is not :exited(0) and Process.system() is not :windows {
    panic("the server didn't stop cleanly")
  }
}

fn connect(port: net.Port) -> net.Conn { net.connect("127.0.0.1", port) }

// Sends the lines, and expects just this reply.
fn exchange(terminal: net.Conn, lines: Str, expected: Str) {
  terminal.add(lines.bytes)
  expect_reply(terminal, expected)
}

fn expect_reply(terminal: net.Conn, expected: Str) {
  var reply = List<u8>()
  while reply.size < expected.size { reply.extend(terminal.next() else break) }
  if reply != expected.bytes {
    Console.print(reply.utf8_lossy())
    panic("wrong reply")
  }
}

// The readings of a level that's held, and of one that only settles.
fn held(grams: Int) -> Text { "{grams}\n".repeat(30) }

fn brief(grams: Int) -> Text { "{grams}\n".repeat(10) }

// The readings that fill the scale with 400 of the lightest sacks.
fn filling() -> Text { List.filled_by(400, at => held(5_000 * (at + 1))).join("") }

// What a delivery is told as those sacks go on, and the list that it gets for them.
const all_added: Text = "ADDED gross=5000 net=4300\n".repeat(400)

const all_listed: Text =
  "SACK gross=5000 tare=700 net=4300\n".repeat(400) + "TOTAL most sacks=400 net=1720000\n"

// Connects, and marks a delivery named `most`.
fn new_delivery(port: net.Port) -> net.Conn {
  terminal = connect(port)
  exchange(terminal, "DELIVERY most 700\n", "READY most\n")
  terminal
}

// The same, and then fills the scale.
fn full_delivery(port: net.Port) -> net.Conn {
  terminal = new_delivery(port)
  exchange(terminal, filling(), all_added)
  terminal
}

fn serve_many_scales(port: net.Port) {
  var terminals = List<net.Conn>()
  for i in 0..100 {
    terminals.push(connect(port))
    terminals[i].add("DELIVERY farmer-{i} 700\n".bytes)
  }

  for tick in 0..40 {
    for i, terminal in terminals {
      terminal.add("{if tick < 30 { 60_700 + i } else { 0 }}\n".bytes)
    }
  }

  for i, terminal in terminals {
    gross = 60_700 + i
    net_grams = 60_000 + i
    expect_reply(terminal, """
      READY farmer-{i}
      ADDED gross={gross} net={net_grams}
      SACK gross={gross} tare=700 net={net_grams}
      TOTAL farmer-{i} sacks=1 net={net_grams}

      """)
  }
}

// A full scale comes down by steps that match no sack, which makes the search for them as long as
// it can be.
fn weigh_largest_load(port: net.Port) {
  var lines = ""
  for count in 1..=380 { lines.add(brief(2_000_000 - 5_250 * count)) }
  exchange(full_delivery(port), lines + brief(0), "REMOVED gross=5250\n".repeat(380) + all_listed)
}

// Fills the scale with piles of four of the lightest sacks, and takes those off one at a time.
fn separate_most_piles(port: net.Port) {
  var lines = ""
  for count in 1..=100 { lines.add(held(20_000 * count)) }
  for count in reverse 0..400 { lines.add(held(5_000 * count)) }

  expected = "ADDED gross=20000 net=19300\n".repeat(100) + "REMOVED gross=5000\n".repeat(399)
  exchange(new_delivery(port), lines, expected + all_listed)
}

// Takes all but one sack off a full scale, spills from that one, and puts the rest back. They then
// come off in twos.
fn put_back_largest_load(port: net.Port) {
  var lines = ""
  for count in 2..=400 { lines.add(held(5_000 * count)) }
  for count in reverse 2..400 { lines.add(brief(5_000 * count)) }
  for count in 2..=400 { lines.add(held(5_000 * count - 300)) }
  for count in reverse 1..200 { lines.add(brief(10_000 * count - 300)) }

  var expected = "ADDED gross=10000 net=9300\n"
  expected.add("ADDED gross=5000 net=4300\n".repeat(398) + "REMOVED gross=5000\n".repeat(398))
  expected.add("RETURNED gross=5000\n".repeat(397) + "RETURNED gross=5300\nADJUSTED gross=-300\n")
  expected.add("REMOVED gross=10000\n".repeat(199) + "SACK gross=9700 tare=700 net=9000\n")
  expected.add("SACK gross=5000 tare=700 net=4300\n".repeat(398))
  expected.add("TOTAL most sacks=399 net=1720400\n")
  exchange(new_delivery(port), lines + brief(0), expected)
}

// Has noise take every other drop from a full scale under 5 kg.
fn lift_most_short_sacks(port: net.Port) {
  var lines = ""
  for count in reverse 0..400 { lines.add(brief(5_000 * count - 40 * (count % 2))) }

  expected = "REMOVED gross=5040\nREMOVED gross=4960\n".repeat(199) + "REMOVED gross=5040\n"
  exchange(full_delivery(port), lines, expected + all_listed)
}

// Closes a full scale when all but one sack is off, and then keeps loading and marking it.
fn close_largest_load(port: net.Port) {
  var lines = "", expected = "REMOVED gross=5000\n".repeat(399)
  for count in reverse 1..400 { lines.add(brief(5_000 * count)) }
  for count in 1..=399 {
    lines.add("DELIVERY next-{count} 700\n" + held(5_000 * (count + 1)))
    expected.add("WAITING next-{count}\n")
    if count == 1 { expected.add("ERROR not_clear\n") }
  }

  exchange(full_delivery(port), lines + brief(0), expected + all_listed + "READY next-399\n")
}

// Fills the scale with the lightest sacks a second apart, and presses the key twice for each, on
// the way up and on the way down.
fn press_key_for_largest_load(port: net.Port) {
  var lines = ""
  for count in 1..=400 { lines.add(brief(5_000 * count) + "WEIGH\nWEIGH\n") }
  for count in reverse 0..400 { lines.add(brief(5_000 * count) + "WEIGH\nWEIGH\n") }

  var expected = "ADDED gross=5000 net=4300\nHELD\nHELD\n".repeat(400)
  expected.add("REMOVED gross=5000\nHELD\nHELD\n".repeat(399))
  exchange(new_delivery(port), lines, expected + all_listed + "ERROR no_weight\n".repeat(2))
}

// Takes a lot to one line short of full, adds a full scale of the lightest sacks, and gives every
// pile the most bags that it can have. That makes the longest list.
fn correct_largest_lot(port: net.Port) {
  terminal = connect(port)
  exchange(terminal, "LOT most 3000\n", "READY most\n")
  for number in 1..=999 {
    exchange(terminal, held(2_000_000) + brief(0), """
      ADDED gross=2000000 net=1925000
      LINE {number} sacks=25 gross=2000000 tare=75000 net=1925000
      SUBTOTAL most sacks={25 * number} net={1_925_000 * number}

      """)
  }

  var expected = "ADDED gross=5000 net=2000\n".repeat(400)
  for count in 1..=400 {
    expected.add("LINE {999 + count} sacks=1 gross=5000 tare=3000 net=2000\n")
  }

  var sacks = 25 * 999 + 400, total = 1_925_000 * 999 + 2_000 * 400
  expected.add("SUBTOTAL most sacks={sacks} net={total}\nERROR lot_full\n")
  exchange(terminal, filling() + brief(0) + held(5_000), expected)

  for number in 1..=999 {
    sacks += 375
    total -= 375 * 3_000
    exchange(
      terminal,
      "BAGS {number} 400\n",
      """
        LINE {number} sacks=400 gross=2000000 tare=1200000 net=800000
        SUBTOTAL most sacks={sacks} net={total}

        """,
    )
  }

  expected = "PILE sacks=400 gross=2000000 tare=1200000 net=800000\n".repeat(999)
  expected.add("SACK gross=5000 tare=3000 net=2000\n".repeat(400))
  exchange(terminal, "END\n", "{expected}TOTAL most sacks=400000 net=800000000\n")
}

// A day of readings from an empty platform has to fit in one connection's memory.
fn listen_for_a_day(port: net.Port) {
  terminal = connect(port)
  hour = "-20\n0\n20\n".repeat(12_000)
  for _ in 0..24 { terminal.add(hour.bytes) }
  exchange(terminal, held(70_000), "ADDED gross=70000\n")
}
