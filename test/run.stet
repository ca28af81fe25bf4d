// Runs the built server, for what a simulation can't show: real sockets, many scales and the
// largest loads. It's given the program's path in PROGRAM and a free port in PORT.
import exec
import net
import settings
import unix

fn main() {
  program = Env.get("PROGRAM") else panic("PROGRAM isn't set")
  port = settings.port("PORT") else panic("PORT isn't set")
  command = exec.any_program(program, ["--listen", "127.0.0.1:{port}"])
  :started(server) = exec.start(command, exec.Start { output: :pipe, error: :inherit })
    else panic("the server didn't start")
  if Exec.stream(server, :output)?.next() is none { panic("the server didn't start") }

  serve_many_scales(port)
  weigh_largest_load(port)
  separate_most_piles(port)
  put_back_largest_load(port)
  lift_most_short_sacks(port)
  close_largest_load(port)
  press_key_for_largest_load(port)
  correct_largest_lot(port)
  listen_for_a_day(port)

  // On Windows, :term is a kill.
  stopped = exec.stop(server, :term, 10s)
  if stopped is not :exited(0) and Process.system() is not :windows {
    panic("the server didn't stop cleanly")
  }
}

fn serve_many_scales(port: net.Port) {
  var terminals = List<net.Conn>()
  for i in 0..100 {
    terminals.push(net.connect("127.0.0.1", port))
    terminals[i].add("DELIVERY farmer-{i} 700\n".bytes)
  }

  for tick in 0..40 {
    for i, terminal in terminals {
      terminal.add("{if tick < 30 { 60_700 + i } else { 0 }}\n".bytes)
    }
  }

  for i, terminal in terminals {
    gross = 60_700 + i
    net_grams = 60_000 + i
    expect_reply(terminal, """
      READY farmer-{i}
      ADDED gross={gross} net={net_grams}
      SACK gross={gross} tare=700 net={net_grams}
      TOTAL farmer-{i} sacks=1 net={net_grams}

      """)
  }
}

// Fills the scale with the lightest sacks. It then comes down by steps that match no sack, which
// makes the search for them as long as it can be.
fn weigh_largest_load(port: net.Port) {
  var lines = "DELIVERY most 700\n", expected = "READY most\n"
  for count in 1..=400 {
    lines.add("{5_000 * count}\n".repeat(30))
    expected.add("ADDED gross=5000 net=4300\n")
  }

  for count in 1..=380 {
    lines.add("{2_000_000 - 5_250 * count}\n".repeat(10))
    expected.add("REMOVED gross=5250\n")
  }

  lines.add("0\n".repeat(10))
  expected.add("SACK gross=5000 tare=700 net=4300\n".repeat(400))
  expected.add("TOTAL most sacks=400 net=1720000\n")

  terminal = net.connect("127.0.0.1", port)
  terminal.add(lines.bytes)
  expect_reply(terminal, expected)
}

// Fills the scale with piles of four of the lightest sacks, and takes those off one at a time.
fn separate_most_piles(port: net.Port) {
  var lines = "DELIVERY piles 700\n", expected = "READY piles\n"
  for count in 1..=100 {
    lines.add("{20_000 * count}\n".repeat(30))
    expected.add("ADDED gross=20000 net=19300\n")
  }

  for count in reverse 0..400 { lines.add("{5_000 * count}\n".repeat(30)) }
  expected.add("REMOVED gross=5000\n".repeat(399))
  expected.add("SACK gross=5000 tare=700 net=4300\n".repeat(400))
  expected.add("TOTAL piles sacks=400 net=1720000\n")

  terminal = net.connect("127.0.0.1", port)
  terminal.add(lines.bytes)
  expect_reply(terminal, expected)
}

// Takes all but one sack off a full scale, spills from that one, and puts the rest back. They then
// come off in twos.
fn put_back_largest_load(port: net.Port) {
  var lines = "DELIVERY most 700\n"
  for count in 2..=400 { lines.add("{5_000 * count}\n".repeat(30)) }
  for count in reverse 2..400 { lines.add("{5_000 * count}\n".repeat(10)) }
  for count in 2..=400 { lines.add("{5_000 * count - 300}\n".repeat(30)) }
  for count in reverse 1..200 { lines.add("{10_000 * count - 300}\n".repeat(10)) }
  lines.add("0\n".repeat(10))

  var expected = "READY most\nADDED gross=10000 net=9300\n"
  expected.add("ADDED gross=5000 net=4300\n".repeat(398) + "REMOVED gross=5000\n".repeat(398))
  expected.add("RETURNED gross=5000\n".repeat(397) + "RETURNED gross=5300\nADJUSTED gross=-300\n")
  expected.add("REMOVED gross=10000\n".repeat(199) + "SACK gross=9700 tare=700 net=9000\n")
  expected.add("SACK gross=5000 tare=700 net=4300\n".repeat(398))
  expected.add("TOTAL most sacks=399 net=1720400\n")

  terminal = net.connect("127.0.0.1", port)
  terminal.add(lines.bytes)
  expect_reply(terminal, expected)
}

// Fills the scale with the lightest sacks, and has noise take every other drop under 5 kg.
fn lift_most_short_sacks(port: net.Port) {
  var lines = "DELIVERY most 700\n", expected = "READY most\n"
  for count in 1..=400 { lines.add("{5_000 * count}\n".repeat(30)) }
  for count in reverse 0..400 { lines.add("{5_000 * count - 40 * (count % 2)}\n".repeat(10)) }
  expected.add("ADDED gross=5000 net=4300\n".repeat(400))
  expected.add("REMOVED gross=5040\nREMOVED gross=4960\n".repeat(199) + "REMOVED gross=5040\n")
  expected.add("SACK gross=5000 tare=700 net=4300\n".repeat(400))
  expected.add("TOTAL most sacks=400 net=1720000\n")

  terminal = net.connect("127.0.0.1", port)
  terminal.add(lines.bytes)
  expect_reply(terminal, expected)
}

// Closes a full scale when all but one sack is off, and then keeps loading and marking it.
fn close_largest_load(port: net.Port) {
  var lines = "DELIVERY most 700\n", expected = "READY most\n"
  for count in 1..=400 { lines.add("{5_000 * count}\n".repeat(30)) }
  for count in reverse 1..400 { lines.add("{5_000 * count}\n".repeat(10)) }
  expected.add("ADDED gross=5000 net=4300\n".repeat(400) + "REMOVED gross=5000\n".repeat(399))

  for count in 1..=399 {
    lines.add("DELIVERY next-{count} 700\n" + "{5_000 * (count + 1)}\n".repeat(30))
    expected.add("WAITING next-{count}\n")
    if count == 1 { expected.add("ERROR not_clear\n") }
  }

  lines.add("0\n".repeat(10))
  expected.add("SACK gross=5000 tare=700 net=4300\n".repeat(400))
  expected.add("TOTAL most sacks=400 net=1720000\nREADY next-399\n")

  terminal = net.connect("127.0.0.1", port)
  terminal.add(lines.bytes)
  expect_reply(terminal, expected)
}

// Fills the scale with the lightest sacks a second apart, and presses the key twice for each, on
// the way up and on the way down.
fn press_key_for_largest_load(port: net.Port) {
  var lines = "DELIVERY most 700\n", expected = "READY most\n"
  for count in 1..=400 { lines.add("{5_000 * count}\n".repeat(10) + "WEIGH\nWEIGH\n") }
  for count in reverse 0..400 { lines.add("{5_000 * count}\n".repeat(10) + "WEIGH\nWEIGH\n") }
  expected.add("ADDED gross=5000 net=4300\nHELD\nHELD\n".repeat(400))
  expected.add("REMOVED gross=5000\nHELD\nHELD\n".repeat(399))
  expected.add("SACK gross=5000 tare=700 net=4300\n".repeat(400))
  expected.add("TOTAL most sacks=400 net=1720000\n" + "ERROR no_weight\n".repeat(2))

  terminal = net.connect("127.0.0.1", port)
  terminal.add(lines.bytes)
  expect_reply(terminal, expected)
}

// Takes a lot to one line short of full, adds a full scale of the lightest sacks, and gives every
// pile the most bags that it can have. That makes the longest list.
fn correct_largest_lot(port: net.Port) {
  terminal = net.connect("127.0.0.1", port)
  terminal.add("LOT most 3000\n".bytes)
  expect_reply(terminal, "READY most\n")
  for number in 1..=999 {
    terminal.add(("2000000\n".repeat(30) + "0\n".repeat(10)).bytes)
    expect_reply(terminal, """
      ADDED gross=2000000 net=1925000
      LINE {number} sacks=25 gross=2000000 tare=75000 net=1925000
      SUBTOTAL most sacks={25 * number} net={1_925_000 * number}

      """)
  }

  var lines = "", expected = "ADDED gross=5000 net=2000\n".repeat(400)
  for count in 1..=400 {
    lines.add("{5_000 * count}\n".repeat(30))
    expected.add("LINE {999 + count} sacks=1 gross=5000 tare=3000 net=2000\n")
  }

  var sacks = 25 * 999 + 400, total = 1_925_000 * 999 + 2_000 * 400
  terminal.add((lines + "0\n".repeat(10) + "5000\n".repeat(30)).bytes)
  expect_reply(terminal, "{expected}SUBTOTAL most sacks={sacks} net={total}\nERROR lot_full\n")

  for number in 1..=999 {
    sacks += 375
    total -= 375 * 3_000
    terminal.add("BAGS {number} 400\n".bytes)
    expect_reply(terminal, """
      LINE {number} sacks=400 gross=2000000 tare=1200000 net=800000
      SUBTOTAL most sacks={sacks} net={total}

      """)
  }

  terminal.add("END\n".bytes)
  expected = "PILE sacks=400 gross=2000000 tare=1200000 net=800000\n".repeat(999)
  expected.add("SACK gross=5000 tare=3000 net=2000\n".repeat(400))
  expect_reply(terminal, "{expected}TOTAL most sacks=400000 net=800000000\n")
}

// A day of readings from an empty platform has to fit in one connection's memory.
fn listen_for_a_day(port: net.Port) {
  terminal = net.connect("127.0.0.1", port)
  hour = "-20\n0\n20\n".repeat(12_000)
  for _ in 0..24 { terminal.add(hour.bytes) }
  terminal.add("70000\n".repeat(30).bytes)
  expect_reply(terminal, "ADDED gross=70000\n")
}

fn expect_reply(terminal: net.Conn, expected: Str) {
  var reply = List<u8>()
  while reply.size < expected.size { reply.extend(terminal.next() else break) }
  if reply != expected.bytes {
    Console.print(reply.utf8_lossy())
    panic("wrong reply")
  }
}
