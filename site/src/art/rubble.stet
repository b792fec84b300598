// Rocks, both falling and settled. Rubble never moves, so each piece is drawn once, on a clear
// layer that's laid over every later frame.
import ../rules/debris { Debris }
import ../rules/seabed { Seabed }
import ../rules/side { Side }
import ../rules/vector { Vector }
import ./inks { Tint }
import ./press { Press }
import ./shapes

const old_stone = Tint { yellow: 10, blue: 3 }

pub data RubbleLayer { layer: Press, pieces_drawn: Int = 0 }

pub fn RubbleLayer.draw(edit self, press: Press, seabed: Seabed) {
  // Only a new race has less rubble. One at another spring has a new layer.
  if seabed.rubble.size < @pieces_drawn {
    @layer.clear()
    @pieces_drawn = 0
  }

  for piece in seabed.rubble[@pieces_drawn..] {
    at = Vector(F64(piece.x), F64(piece.y))
    draw_rock(@layer, piece.side, at, F64(piece.degrees).to_radians(), F64(piece.width))
  }

  @pieces_drawn = seabed.rubble.size
  press.overlay(@layer)
}

pub fn draw_cement(press: Press, seabed: Seabed) {
  heaps = shapes.landscape(press.corner.x, -6.0, x => seabed.height_at(x) - 3.0)
  press.outlined(heaps, Tint { pink: 5, blue: 5, yellow: 3 })
}

pub fn draw_debris(press: Press, debris: Debris) {
  for rock in debris.trunks.flat_map(trunk => trunk.rocks) + debris.rocks {
    draw_rock(press, rock.side, rock.at, rock.tilt, rock.width)
  }
}

fn draw_rock(press: Press, side: Side?, at: Vector, tilt: F64, width: F64) {
  outline = [
    (-0.5, -3.0), (-0.42, 6.0), (0.05, 8.5), (0.44, 5.0), (0.52, -4.0), (0.2, -8.0), (-0.3, -7.0),
  ]
  corners = outline.map(((across, up)) => at + Vector(across * width, up).turned(tilt))
  press.outlined(shapes.polygon(corners), side.map(owner => inks.player(owner)) else old_stone)
}
