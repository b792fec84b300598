import ./seeds { Seeds }

// Gives every race on the page this seed.
pub data FixedSeed { seed: Int }

pub FixedSeed is Seeds {
  fn next(self) -> Int { @seed }
}
