import ./side { Side }
import ./vector { Vector }

// Something that has just happened in a race, to be shown, sounded or heckled. A side is always the
// one that it happened to.
pub type Event =
  | sat(Side)
  | standoff(first: Side)
  | corked(side: Side, at: Vector)
  | snapped(side: Side, at: Vector)
  | clobbered(side: Side, at: Vector)
  | rock_landed(side: Side?, at: Vector)
  | won(Side)
