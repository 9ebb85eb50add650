import ./helpers/town

fn fleet() -> Fleet {
  Fleet(town.fleet_file(), town.routes()) catch e { panic("{e.reason}") }
}

fn report_of(message: Str) -> Report? {
  (fleet().authenticate(town.signed("KAA", message)) else panic("it was signed")).report()
}

test "a datagram is read if its own vehicle signed it" {
  // This signature was made by OpenSSL.
  signature = "79710a6543ece11c4b1b6e044872527599da47794e4b5d18227b20857f273969"
  signed = fleet().authenticate("KAA 1800000000 -1.2858 36.825 {signature}\n")
  expect signed?.report() == Report { time: 1_800_000_000, lat: -1.2858, lon: 36.825 }

  expect fleet().authenticate("KAA 1800000001 -1.2858 36.825 {signature}") is none
  expect fleet().authenticate("KBB 1800000000 -1.2858 36.825 {signature}") is none
  expect fleet().authenticate("KAA 1800000000 -1.2858 36.825 {signature.first_bytes(2)}") is none
  expect fleet().authenticate(each("", " ", "KAA", "KAA 1800000000 -1.2858 36.825")) is none
  expect fleet().authenticate(town.signed("stranger", "1800000000 0 0")) is none
}

test "a datagram with any one byte changed, added or left out is refused" (other: u8) {
  vehicles = fleet()
  sent = town.signed("KAA", "1800000000 -1.2858 36.825").into_bytes()
  for at, byte in sent {
    (head, tail) = (sent[..at], sent[at + 1..])
    expect vehicles.authenticate(head + tail) is none
    expect vehicles.authenticate(head + [other, byte] + tail) is none

    // The signature's hex digits may be in either case.
    is_same = other == byte or (at >= sent.size - 64 and other.lower_ascii() == byte)
    expect (vehicles.authenticate(head + [other] + tail) is not none) == is_same
  }
}

test "numbers that aren't a time and a place are refused" {
  bad = each("1 0", "1 0 0 0", "-1 0 0", "1 90.1 0", "1 0 181", "1 NaN 0", "1 0 inf", "1e3 0 0")
  expect report_of(bad) is none
  expect report_of("253402300800 0 0") is none
}

test "a vehicle works the routes that are listed for it, or else any" {
  expect fleet().authenticate(town.signed("KAA", "x"))?.routes == [0, 1, 2]
  expect fleet().authenticate(town.signed("KEE", "x"))?.routes == [town.route_8]
}

test "two vehicles with one key are refused, without naming the key" {
  vehicles = ["KAA", "KBB"].map(id => VehicleEntry { id, key: "0123456789abcdef" })
  expect Fleet(FleetFile { vehicles }, town.routes()) fails BadFile {
    reason: "KAA and KBB have the same key",
  }
}

test "a key with a NUL anywhere is refused, without naming the key" {
  key = each("0123456789abcdef\u{0}", "01234567\u{0}89abcdef", "\u{0}0123456789abcdef")
  vehicles = [VehicleEntry { id: "KAA", key }]
  expect Fleet(FleetFile { vehicles }, town.routes()) fails BadFile {
    reason: "KAA has a NUL in its key",
  }
}

test "a long key and its hash, which HMAC takes for one key, are refused" {
  // This one was searched for, so that its hash is text with no NUL.
  long = "k".repeat(64) + "00306534193"
  hash = sha256.sha256(long)[..].utf8() else panic("it's text")
  vehicles = [VehicleEntry { id: "KAA", key: long }, VehicleEntry { id: "KBB", key: hash }]
  expect Fleet(FleetFile { vehicles }, town.routes()) fails BadFile {
    reason: "KAA and KBB have the same key",
  }
}

test "a repeated vehicle or an unknown route is refused" {
  entry = VehicleEntry { id: "KAA", key: "0123456789abcdef" }
  expect Fleet(FleetFile { vehicles: [entry, entry] }, town.routes()) fails BadFile {
    reason: "two vehicles are called KAA",
  }

  expect Fleet(
    FleetFile { vehicles: [VehicleEntry { ..entry, routes: ["9"] }] },
    town.routes(),
  ) fails BadFile { reason: "KAA: no route is called 9" }
}
