fn fed(take chimney: Chimney, flow: Int, seconds: Int) -> Chimney {
  for _ in 0..seconds * ticks.per_second { chimney.feed(flow, 0.0) }
  chimney
}

// How many rings a chimney has when it snaps, in a gentle current and with nobody balancing it.
fn rings_at_snap(flow: Int, footing: F64) -> Int {
  var chimney = Chimney(:pink, :home), time = 0.0
  while chimney.failing_ring() is none {
    chimney.cement(footing)
    chimney.feed(flow, 0.0)
    time += ticks.seconds
    chimney.wriggle(flow, time)
    chimney.sway(Load { drag: 0.03, top_weight: 6.0 })
  }

  chimney.rings.size
}

test "a blast grows a chimney faster and thinner than a fair share does" {
  (shared, blasted) = (fed(Chimney(:pink, :home), 1, 4), fed(Chimney(:pink, :home), 2, 4))
  expect shared.top().at.y.is_near(36.0 + 76.0, 0.01)
  expect blasted.top().at.y.is_near(36.0 + 192.0, 0.01)
  expect shared.rings[5].width == 30.0 and blasted.rings[5].width == 20.0
}

test "a plugged chimney stops rising, and thickens" {
  before = fed(Chimney(:blue, :home), 1, 8)
  after = fed(before, 0, 5)
  expect after.top() == before.top()
  expect after.rings[3..].all(ring => ring.width.is_near(43.0, 0.01))
}

test "a weight on one side bends the chimney that way" {
  var chimney = fed(Chimney(:blue, :home), 1, 5)
  for _ in 0..ticks.per_second { chimney.sway(Load { twist: -400.0 }) }
  expect chimney.top().at.x < 125.0
}

test "a noodle snaps lower, and every broader footing stands taller" {
  expect rings_at_snap(2, 0.0) < rings_at_snap(1, 0.0)
  for rocks in [0.0, 8.0, 16.0, 24.0] {
    expect rings_at_snap(1, rocks) < rings_at_snap(1, rocks + 8.0)
  }
}

test "a crack runs down to the rings that were thickened by sitting" {
  expect fed(Chimney(:pink, :home), 1, 10).stump_size(15) == 2
  seasoned = fed(fed(Chimney(:pink, :home), 1, 3), 0, 7)
  expect fed(seasoned, 1, 7).stump_size(15) == 8
}

test "a blast carries a crab a good way up before it snaps" { expect rings_at_snap(2, 0.0) > 15 }

test "a footing stiffens even the rings that are too high for it to widen" {
  var bare = fed(Chimney(:pink, :home), 1, 10)
  var footed = copy bare
  footed.cement(20.0)
  bare.sway(Load { twist: 400.0 })
  footed.sway(Load { twist: 400.0 })
  expect footed.rings[16].width == bare.rings[16].width
  expect 0.0 < footed.rings[16].bend < bare.rings[16].bend
}

type Flow = Int where 0 <= it <= 10

test "however it wobbles, a chimney that doesn't lean rises only by what the water adds" (
  flows: [Flow; 8],
) {
  var chimney = Chimney(:pink, :home), time = 0.0, height = 36.0
  for flow in flows {
    for _ in 0..ticks.per_second / 2 {
      time += ticks.seconds
      chimney.feed(flow, 0.0)
      chimney.cement(4.0)
      chimney.wriggle(flow, time)
    }

    height += if flow == 1 { 9.5 } else { 12.0 * F64(flow) }
    expect chimney.top().at.y.is_near(height, 0.01)
  }
}

test "no amount of sitting makes a chimney stout above two meters" {
  chimney = fed(fed(Chimney(:pink, :home), 1, 20), 0, 60)
  for i, ring in chimney.rings { expect (ring.width >= stout_width) == (i < 16) }
}
