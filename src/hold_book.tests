import ./track { Place }

fn hold_of(vehicle: Str, number: Int) -> Hold {
  from = Place { route: 0, offset: 0 }
  Hold { number, vehicle, by: "d1", minutes: 1, stop: 0, given: 0, from, since: 0 }
}

test "a second open hold, or one that reopens, breaks the store's rule" {
  var before = HoldBook()
  before.add(hold_of("U", 0))
  before.add(hold_of("V", 1))
  expect before.release("U", 0)

  for (room, hold, is_kept) in [
    ("U", hold_of("U", 2), true),
    ("U", hold_of("U", 0), false),
    ("U", hold_of("V", 2), false),
    ("V", hold_of("V", 2), false),
  ] {
    var after = copy before
    after.open.put(room, hold)
    after.next_number += 1
    expect after.opens_only_new_holds(before) == is_kept
  }
}

test "a second ending breaks the store's rule" {
  var before = HoldBook()
  before.add(hold_of("U", 0))
  expect before.release("U", 0)
  var after = copy before
  after.ended.put((0, 0), Ended { hold: hold_of("U", 0), ending: :lapsed })
  expect not after.keeps_endings(before)
}
