// A plain delivery: its mark, its replies and the zero point.
import ./driving { Stretch, delivery_after, held, play }

test "a delivery lists each sack less its bag, and then the total" {
  expect play(["DELIVERY ana 700", "0", "70700", "133910", "70700", "0", "0"]) == """
    READY ana
    ADDED gross=70700 net=70000
    ADDED gross=63210 net=62510
    REMOVED gross=63210
    SACK gross=70700 tare=700 net=70000
    SACK gross=63210 tare=700 net=62510
    TOTAL ana sacks=2 net=132510
    """
}

test "sacks that go on and off together are listed as a pile" {
  expect play(["DELIVERY ana 700", "141400", "141900", "0"]) == """
    READY ana
    ADDED gross=141400 net=140000
    ADJUSTED gross=500
    PILE sacks=2 gross=141900 tare=1400 net=140500
    TOTAL ana sacks=2 net=140500
    """
}

test "a mark can be corrected before the first sack, but not after it" {
  expect play(["DELIVERY anna 0", "DELIVERY ana 700", "70700", "DELIVERY luis 200", "0"]) == """
    READY anna
    READY ana
    ADDED gross=70700 net=70000
    ERROR busy
    SACK gross=70700 tare=700 net=70000
    TOTAL ana sacks=1 net=70000
    """
}

test "a late mark takes the sacks that are on, and no mark is used twice" {
  expect play(["70700", "DELIVERY ana 700", "0", "40200", "0"]) == """
    ADDED gross=70700
    READY ana
    SACK gross=70700 tare=700 net=70000
    TOTAL ana sacks=1 net=70000
    ADDED gross=40200
    UNMARKED gross=40200
    """
}

test "a mistyped mark doesn't leave the one before it waiting for the sacks" {
  expect play(["DELIVERY ana 700", "DELIVERY luis 70000", "40200", "0"]) == """
    READY ana
    ERROR bad_mark
    ADDED gross=40200
    UNMARKED gross=40200
    """
}

test "a mistyped mark doesn't disturb a delivery that's on the platform" {
  replies = play(["DELIVERY ana 700", "70700", "DELIVERY luis", "0"])
  expect replies.ends_with("TOTAL ana sacks=1 net=70000")
}

test "the terminal is told of each sack that comes back or is withdrawn" {
  expect play(["DELIVERY ana 0", "70000", "130000", "70000", "130000", "60000", "100000", "0"])
    == """
      READY ana
      ADDED gross=70000 net=70000
      ADDED gross=60000 net=60000
      REMOVED gross=60000
      RETURNED gross=60000
      REMOVED gross=70000
      WITHDRAWN gross=70000
      ADDED gross=40000 net=40000
      SACK gross=60000 tare=0 net=60000
      SACK gross=40000 tare=0 net=40000
      TOTAL ana sacks=2 net=100000
      """
}

test "sacks that go on together and come off separately each get their own weight" {
  expect play(["DELIVERY ana 700", "133900", "70700", "0"]) == """
    READY ana
    ADDED gross=133900 net=132500
    REMOVED gross=63200
    SACK gross=70700 tare=700 net=70000
    SACK gross=63200 tare=700 net=62500
    TOTAL ana sacks=2 net=132500
    """
}

test "a sack is weighed from where the empty platform had drifted to" {
  drift = each(-250, -40, 250)
  expect play(["DELIVERY ana 0", "{drift}", "{70_000 + drift}", "0"])
    .ends_with("TOTAL ana sacks=1 net=70000")
}

test "coffee that trickles onto the platform isn't zeroed away beyond the limit" {
  trickle = List.filled_by(41, i => "{i * 50}")
  script = (trickle + ["DELIVERY ana 0", "72000", "0"]).join("\n")
  expect play(script.lines()) == """
    ZERO high
    READY ana
    ZERO high
    ADDED gross=71750 net=71750
    SACK gross=71750 tare=0 net=71750
    TOTAL ana sacks=1 net=71750
    ZERO ok
    """
}

test "spilled beans don't hold up the total" {
  expect play(["DELIVERY ana 0", "70000", "600"])
    .ends_with("TOTAL ana sacks=1 net=70000\nZERO high")
}

test "a scale that reads low weighs nothing until it's put right, and the mark waits" {
  expect play(["DELIVERY ana 0", "-251", "69749", "2000", "72000", "0", "70000", "0"]) == """
    READY ana
    ZERO low
    ERROR below_zero
    ERROR below_zero
    ZERO ok
    ADDED gross=70000 net=70000
    SACK gross=70000 tare=0 net=70000
    TOTAL ana sacks=1 net=70000
    """
}

test "the highest reading on the lowest zero is still a load" {
  expect play(["-250", "2000000"]) == "ADDED gross=2000250"
}

test "one stray reading starts a sack's three seconds again" {
  var terminal = delivery_after([])
  steady = Stretch { grams: 70_000, count: 25 }
  expect terminal.show([steady, Stretch { grams: 70_200, count: 1 }, steady] + held([0])) == []
}
