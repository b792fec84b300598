// Where each race gets its seed. It's a port so that a test of the page can choose the race.

pub port Seeds {
  next() -> Int
}

pub data RandomSeeds {}

pub RandomSeeds is Seeds {
  fn next(self) -> Int { Random.below(1_000_000_000) }
}
