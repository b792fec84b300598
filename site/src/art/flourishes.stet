// Smoke, sound effects, the countdown and confetti.
import browser
import ../play/effects { Bang, bang_seconds }
import ../play/game { Game }
import ../play/smoke { Smoke, lifetime }
import ../rules/side { Side }
import ../rules/vector { Vector }
import ./inks
import ./lettering
import ./press { Press }
import ./shapes { scatter }

// Each puff is its vent's ink, over a smaller and fainter one of the rival's that makes it sooty.
pub fn draw_smoke(press: Press, smoke: Smoke) {
  for puff in smoke.puffs {
    spent = puff.age / lifetime
    radius = puff.size * (7.0 + 46.0 * spent.pow(0.7))
    density = min(0.25 + 2.0 * spent, 1.15 * (1.0 - spent))
    soot = shapes.circle(puff.at + Vector(0.3, -0.25) * radius, radius * 0.8)
    press.overprint(shapes.circle(puff.at, radius), inks.player(puff.side, own: inks.tone(density)))
    press.overprint(soot, inks.player(puff.side.rival(), own: inks.tone(density * 0.45)))
  }
}

// A bang goes on the outer side of its chimney, to leave the accident in view.
pub fn draw_bang(press: Press, bang: Bang) {
  size = min(1.0, 0.5 + 8.0 * bang.age) * min(1.0, 8.0 * (bang_seconds - bang.age))
  outward = bang.side.outward
  x = outward * min(outward * bang.at.x + 105.0, press.corner.x - 75.0)
  press.placed(
    Vector(x, bang.at.y + 40.0),
    tilt: 0.2 * outward,
    stretch: Vector(size, size),
    () => {
      press.outlined(shapes.star(Vector {}, Vector(84.0, 54.0), 13, 0.72), inks.yellow)
      lettering.write(press, bang.word, Vector {}, 25.0, inks.dark)
    },
  )
}

pub fn draw_countdown(press: Press, game: Game) {
  if game.mode == :demo or game.race.time > 0.7 { return }
  word = if game.count() > 0 { "{game.count()}" } else { "Go!" }
  lettering.write(press, word, Vector(6.0, 274.0), 120.0, inks.player(:blue))
  lettering.write(press, word, Vector(-4.0, 282.0), 120.0, inks.player(:pink))
  lettering.shout(press, game.race.venue.title, Vector(0.0, 395.0), 46.0, inks.yellow)
}

// It starts above the sheet as the match is won, and keeps coming.
pub fn draw_confetti(press: Press, champion: Side, seconds: F64) {
  for tint in [inks.player(champion), inks.yellow] {
    (scraps, first) = (Path2D(), if tint == inks.yellow { 500 } else { 0 })
    for scrap in first..first + (press.corner.x / 7.0).to_int_clamped(0, 200) {
      fallen = (130.0 + 120.0 * scatter(scrap + 1000)) * seconds - 500.0 * scatter(scrap + 2000)
      if fallen < 0.0 { continue }
      turn = 3.0 * seconds + F64(scrap)
      x = press.corner.x * (2.0 * scatter(scrap) - 1.0) + 16.0 * turn.sin()
      at = Vector(x, press.corner.y - fallen.floor_mod(press.corner.y))
      (long, wide) = (Vector.along(turn) * 11.0, Vector(6.0, 0.0).turned(turn))
      scraps.add_path(shapes.polygon([
        at + long + wide,
        at + long - wide,
        at - long - wide,
        at - long + wide,
      ]))
    }

    press.fill(scraps, tint)
  }
}
