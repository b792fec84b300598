// The seabed, and the rubble that has landed on it. Rubble can be added, but nothing can move it or
// take it away. Here and everywhere, x is 0 between the vents, and y rises from the bare seabed.
import ./side { Both, Side }
import ./venue { Venue }

pub const edge = 1200
pub type Place = Int where -edge <= it <= edge

// Rubble that's nearer than this to a vent cements into its footing.
pub const footing_reach = 150

// A rock and its cement raise the ground this far to each side, most of all in the middle.
const heap_reach = 64
const column_count: Int = 2 * edge + 1
const depth_per_unit_height = 14.0

// How far from the middle each pair of old rocks lies at the Ruins, in the order that they fell.
const old_rocks: List<Place> = [
  130, 90, 170, 50, 210, 110, 150, 20, 250, 70, 190, 290, 130, 40, 225, 100, 160, 265, 15, 120, 200,
  140,
]

// `side` says whose chimney it came from, and so which ink it's drawn in. Old rubble has none.
pub data Rubble { side: Side?, x: Place, y: Int, width: Int, degrees: Int }

fn Rubble.support(self, venue: Venue, side: Side) -> Int {
  max(0, footing_reach - (@x - venue.vent_x(side)).abs())
}

pub type Seabed {
  pub readonly venue: Venue,
  pub readonly rubble: List<Rubble>,
  pub readonly footings: Both<Int>,
  depths: List<Int>,
}
  claim @footings.pink == @rubble.sum(piece => piece.support(@venue, :pink))
  claim @footings.blue == @rubble.sum(piece => piece.support(@venue, :blue))
  claim @depths.size == column_count

pub fn Seabed.new(venue: Venue) -> Seabed {
  claim result.venue == venue and result.footings.pink == result.footings.blue
  claim result.rubble.all(piece => piece.side is none)
  claim if venue != :ruins { result.rubble.is_empty() }

  var seabed = Seabed {
    venue,
    rubble: [],
    footings: Both { pink: 0, blue: 0 },
    depths: List.filled(column_count, 0),
  }

  if venue != :ruins { return seabed }
  for x in old_rocks { seabed.settle_old_pair(x) }
  seabed
}

// Lays a rock on the ground at `x`, and its mirror image on the other side.
fn Seabed.settle_old_pair(edit self, x: Place) {
  y = @height_at(F64(x)).to_int_clamped()
  (width, degrees) = (27 + x % 13, x % 70 - 35)
  @settle(Rubble { side: none, x, y, width, degrees })
  @settle(Rubble { side: none, x: -x, y, width, degrees: -degrees })
}

pub fn Seabed.settle(edit self, piece: Rubble) {
  claim @rubble == old @rubble + [piece]
  claim every side: Side {
    if (piece.x - @venue.vent_x(side)).abs() < footing_reach {
      @footings.of(side) > old @footings.of(side)
    } else {
      @footings.of(side) == old @footings.of(side)
    }
  }

  heap_up(edit @depths, piece.x)
  @footings.pink += piece.support(@venue, :pink)
  @footings.blue += piece.support(@venue, :blue)
  @rubble.push(piece)
}

fn heap_up(edit depths: [Int], middle: Place) {
  for x in max(-edge, middle - heap_reach)..=min(edge, middle + heap_reach) {
    depths[x + edge] += heap_reach - (x - middle).abs()
  }
}

// Whether every rock of `earlier` still lies just as it did, and neither footing has shrunk.
pub spec fn Seabed.builds_on(self, earlier: Seabed) -> Bool {
  @rubble.size >= earlier.rubble.size
    and (every i in 0..earlier.rubble.size { @rubble[i] == earlier.rubble[i] })
    and @footings.pink >= earlier.footings.pink
    and @footings.blue >= earlier.footings.blue
}

pub fn place(x: F64) -> Place { x.round().to_int_clamped(-edge, edge) }

pub fn Seabed.height_at(self, x: F64) -> F64 {
  F64(@depths[place(x) + edge]) / depth_per_unit_height
}

// A vent's footing, as the number of rocks that would give as much if they lay right on it.
pub fn Seabed.footing(self, side: Side) -> F64 { F64(@footings.of(side)) / F64(footing_reach) }
