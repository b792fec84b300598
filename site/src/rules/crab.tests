const top = Joint { at: Vector(130.0, 200.0), tilt: 0.0 }

test "a crab shuffles to the rim and no further, and sits in the middle" {
  var crab = Crab()
  for _ in 0..60 { crab.advance(:left, false, top) }
  expect crab.perch(top) == Vector(103.0, 200.0)
  for _ in 0..12 { crab.advance(:left, true, top) }
  expect crab.perch(top) == top.at
}

test "a crab that stands up has to stretch before it sits again" {
  var crab = Crab()
  crab.advance(:still, true, top)
  for _ in 0..72 {
    expect not crab.can_sit()
    crab.advance(:still, false, top)
  }

  expect crab.can_sit()
}

test "a crab is back within two seconds, even if it's hit all the while" (pratfall: Pratfall) {
  var crab = Crab(), flight = 0
  expect crab.throw(pratfall, top)
  while not crab.is_riding() {
    expect not crab.throw(:cork, top)
    crab.advance(:right, false, top)
    flight += 1
  }

  expect 120 < flight <= 240 and crab.can_sit() and crab.offset == 0.0
}

test "a crab that's left alone drifts back to the middle in half a second" {
  var crab = Crab()
  for _ in 0..60 { crab.advance(:right, false, top) }
  for offset in [0.5, 0.0, 0.0] {
    for _ in 0..30 { crab.advance(:still, false, top) }
    expect crab.offset.is_near(offset, 0.001)
  }
}

test "a crab whose chimney falls just as it gets back comes down in time, even at the Ruins" {
  tall = Joint { at: Vector(130.0, each(470.0, 840.0)), tilt: 0.0 }
  stump = Joint { at: Vector(130.0, 12.0), tilt: 0.0 }
  var crab = Crab()
  expect crab.throw(:cork, tall)
  while not crab.is_riding() { crab.advance(:still, false, tall) }
  while crab.is_clinging() {
    before = crab.landing
    crab.advance(:still, false, stump)
    expect (crab.landing - before).length() < 14.0
  }

  expect crab.landing == stump.at
}
