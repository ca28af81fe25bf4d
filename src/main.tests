// These tests run the real main on a simulated network and clock.
import tasks
import server/scenarios { checkpoint, close, send_sigterm, wait, write_bytes }

fn with_server(scenario: fn()) {
  scenarios.run(main, settings: ["--listen", "127.0.0.1:8090"], scenario)
}

// Sends text on the named connection, which stays open, and returns what arrives within a second.
fn send(connection: Str, text: Str) -> Text {
  write_bytes(connection, text, 1s).bytes().utf8_lossy()
}

fn receive(connection: Str) -> Text { send(connection, "") }

fn readings(grams: Int, count: Size) -> Text { "{grams}\n".repeat(count) }

test "a sack is reported once it has been held" with scenarios {
  with_server(() => {
    expect send("a", readings(70_000, 29)) == ""
    expect send("a", readings(70_000, 5)) == "ADDED gross=70000\n"
  })
}

test "lines may end in CR LF, and arrive in any pieces" with scenarios {
  with_server(() => {
    expect send("a", "DELIVERY an") == ""
    expect send("a", "a 700\r\n{"70700\r\n".repeat(29)}70") == "READY ana\n"
    expect send("a", "700\r\n") == "ADDED gross=70700 net=70000\n"
    expect send("a", "0\r\n".repeat(10))
      == "SACK gross=70700 tare=700 net=70000\nTOTAL ana sacks=1 net=70000\n"
  })
}

test "a faster scale needs more readings to hold a level" with scenarios {
  scenarios.run(main, settings: ["--listen", "127.0.0.1:8090", "--rate", "50"], () => {
    expect send("a", readings(70_000, 149)) == ""
    expect send("a", readings(70_000, 1)) == "ADDED gross=70000\n"
  })
}

fn deliver(name: Str, drift: Int, grams: Int) -> Text {
  _ = send(name, "DELIVERY {name} 0\n{readings(drift, 30)}")
  _ = send(name, readings(drift + grams, 30))
  send(name, readings(drift, 10))
}

test "counters that work at once keep their own zero points and sacks" with scenarios {
  with_server(() => {
    replies =
      simulate(only: [], () => tasks.map_index(3, i => deliver("c{i}", 100 * i, 60_000 + i)))
    for i, reply in replies {
      expect reply == "SACK gross=6000{i} tare=0 net=6000{i}\nTOTAL c{i} sacks=1 net=6000{i}\n"
    }
  })
}

test "a mark that comes during unloading is answered again after the total" with scenarios {
  with_server(() => {
    _ = send("a", "DELIVERY ana 0\n{readings(70_000, 30)}{readings(132_000, 30)}")
    expect send("a", "{readings(70_000, 10)}DELIVERY beto 0\n{readings(125_000, 30)}")
      == "REMOVED gross=62000\nWAITING beto\nERROR not_clear\n"
    expect send("a", readings(0, 10)).ends_with("TOTAL ana sacks=2 net=132000\nREADY beto\n")
  })
}

test "a terminal that reconnects under a load can mark it again and finish" with scenarios {
  with_server(() => {
    _ = send("a", "DELIVERY ana 0\n{readings(70_000, 30)}{readings(132_000, 30)}")
    close("a")
    expect send("a", "DELIVERY ana 0\n{readings(132_000, 30)}")
      == "READY ana\nADDED gross=132000 net=132000\n"
    expect send("a", readings(70_000, 10) + readings(0, 10)) == """
      REMOVED gross=62000
      SACK gross=70000 tare=0 net=70000
      SACK gross=62000 tare=0 net=62000
      TOTAL ana sacks=2 net=132000

      """
  })
}

fn weigh_lot(name: Str, grams: Int) -> Text {
  _ = send(name, "LOT {name} 0\n")
  for load in [50_000, grams] { _ = send(name, readings(load, 30) + readings(0, 10)) }
  _ = send(name, "REJECT 1\n")
  send(name, "END\n")
}

test "counters that work at once keep their own lots" with scenarios {
  with_server(() => {
    replies = simulate(only: [], () => tasks.map_index(3, i => weigh_lot("c{i}", 60_000 + i)))
    for i, reply in replies {
      expect reply == "SACK gross=6000{i} tare=0 net=6000{i}\nTOTAL c{i} sacks=1 net=6000{i}\n"
    }
  })
}

test "a bad command leaves the connection open, and a lot ends with its connection" with scenarios {
  with_server(() => {
    expect send("a", "BAGS many\n") == "ERROR no_lot\n"
    _ = send("a", "LOT ana 0\n{readings(70_000, 30)}{readings(0, 10)}")
    expect send("a", "BAGS many\n") == "ERROR bad_edit\n"
    expect send("a", "REJECT 1\n") == "REJECTED 1 gross=70000\nSUBTOTAL ana sacks=0 net=0\n"
    close("a")
    expect send("a", "END\n") == "ERROR no_lot\n"
  })
}

fn weigh_quickly(name: Str, grams: Int) -> Text {
  _ = send(name, "DELIVERY {name} 0\n{readings(grams, 10)}")
  send(name, "WEIGH\n") + send(name, "{readings(90_000, 10)}{readings(0, 10)}")
}

test "counters that work at once each have their own key" with scenarios {
  with_server(() => {
    replies = simulate(only: [], () => tasks.map_index(3, i => weigh_quickly("c{i}", 60_000 + i)))
    for i, reply in replies {
      expect reply == """
        ADDED gross=6000{i} net=6000{i}
        HELD
        SACK gross=6000{i} tare=0 net=6000{i}
        TOTAL c{i} sacks=1 net=6000{i}

        """
    }
  })
}

test "the key's errors leave the connection open" with scenarios {
  with_server(() => {
    expect send("a", "WEIGH\n") == "ERROR no_weight\n"
    expect send("a", "{readings(70_000, 10)}WEIGH now\n") == "ERROR bad_edit\n"
    expect send("a", "WEIGH\r\n") == "ADDED gross=70000\nHELD\n"
  })
}

test "a line that's too long or isn't UTF-8 is bad, whatever word it begins with" with scenarios {
  with_server(() => {
    for word in ["WEIGH", "END"] {
      for i, rest in [List.filled(257, u8('x')), [0xff]] {
        reply = write_bytes("{word} {i}", concat(["{word} ", rest, "\n"]), 1s)
        expect reply.bytes() == "BYE bad_line\n"
        expect reply.is_closed()
      }
    }
  })
}

test "a reading out of range is refused, and settling starts again" with scenarios {
  with_server(() => {
    expect send("a", readings(70_000, 29) + "9999999\n") == "ERROR out_of_range\n"
    expect send("a", readings(70_000, 29)) == ""
    expect send("a", readings(70_000, 1)) == "ADDED gross=70000\n"
  })
}

test "a bad line closes the connection" with scenarios {
  with_server(() => {
    for line in ["seventy", "7".repeat(257)] {
      reply = write_bytes(line, "{line}\n{readings(70_000, 30)}", 1s)
      expect reply.bytes() == "BYE bad_line\n"
      expect reply.is_closed()
    }
  })
}

test "a silent terminal is dropped after a minute" with scenarios {
  with_server(() => {
    expect send("a", "0\n") == ""
    wait(61s)
    expect receive("a") == "BYE idle\n"
  })
}

test "a shutdown tells the terminal, and doesn't wait for it" with scenarios {
  with_server(() => {
    expect send("a", "0\n") == ""
    since = checkpoint()
    send_sigterm()
    expect since.exit_codes() == [0]
    expect checkpoint().at - since.at < 1000
    expect receive("a") == "BYE shutdown\n"
  })
}
