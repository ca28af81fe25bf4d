// These tests run the real main on a simulated network and clock.
import server/scenarios { checkpoint, send_sigterm, wait, write_bytes }

fn with_server(scenario: fn()) {
  scenarios.run(main, settings: ["--listen", "127.0.0.1:8090"], scenario)
}

// Sends text on the named connection, which stays open, and returns what arrives within a second.
fn send(connection: Str, text: Str) -> Text {
  write_bytes(connection, text, 1s).bytes().utf8_lossy()
}

fn receive(connection: Str) -> Text { send(connection, "") }

fn readings(grams: Int, count: Size) -> Text { "{grams}\n".repeat(count) }

test "a sack is reported once it has been held" with scenarios {
  with_server(() => {
    expect send("a", readings(70_000, 29)) == ""
    expect send("a", readings(70_000, 5)) == "ADDED gross=70000\n"
  })
}

test "a reading out of range is refused, and settling starts again" with scenarios {
  with_server(() => {
    expect send("a", readings(70_000, 29) + "9999999\n") == "ERROR out_of_range\n"
    expect send("a", readings(70_000, 29)) == ""
    expect send("a", readings(70_000, 1)) == "ADDED gross=70000\n"
  })
}

test "a bad line closes the connection" with scenarios {
  with_server(() => {
    for line in ["seventy", "7".repeat(257)] {
      reply = write_bytes(line, "{line}\n{readings(70_000, 30)}", 1s)
      expect reply.bytes() == "BYE bad_line\n"
      expect reply.is_closed()
    }
  })
}

test "a silent terminal is dropped after a minute" with scenarios {
  with_server(() => {
    expect send("a", "0\n") == ""
    wait(61s)
    expect receive("a") == "BYE idle\n"
  })
}

test "a shutdown tells the terminal, and doesn't wait for it" with scenarios {
  with_server(() => {
    expect send("a", "0\n") == ""
    since = checkpoint()
    send_sigterm()
    expect since.exit_codes() == [0]
    expect checkpoint().at - since.at < 1000
    expect receive("a") == "BYE shutdown\n"
  })
}
