// The whole picture, from back to front.
import ../play/effects { Effects }
import ../play/game { Game, is_computer }
import ../rules/race { Race }
import ../rules/side { Side }
import ./chimneys
import ./crabs
import ./flourishes
import ./landmarks
import ./plumbing
import ./press { Press }
import ./rubble { RubbleLayer }
import ./sea
import ./signs
import ./submarine
import ./worms

pub fn draw(press: Press, edit settled: RubbleLayer, game: Game, effects: Effects) {
  draw_setting(press, game, effects)
  draw_race(press, edit settled, game.race)
  for side in Side.all {
    worms.draw_clump(press, side, effects.hecklers, effects.time, game.race.current())
  }

  // In the demo, the menus are where the bubbles would be.
  if game.mode != :demo { worms.draw_bubble(press, effects.hecklers) }
  for bang in effects.bangs { flourishes.draw_bang(press, bang) }
  for side in Side.all {
    if not is_computer(game.mode, side) { signs.draw_advice(press, game.race, side) }
  }

  flourishes.draw_countdown(press, game)
  if game.scorecard.champion() is some(champion) {
    flourishes.draw_confetti(press, champion, game.race.seconds_since_lunch())
  }
}

fn draw_setting(press: Press, game: Game, effects: Effects) {
  race = game.race
  sea.draw_water(press, effects.time)
  landmarks.draw(press, race.venue, effects.time)
  submarine.draw_beam(press, race)
  sea.draw_fish(press, effects)
  sea.draw_snow(press, effects, race.current())
  flourishes.draw_smoke(press, effects.smoke)

  // A crab can win however far out it leans. In the demo, the line stops short of the title.
  reach = if game.mode == :demo { 220.0 } else { press.corner.x }
  signs.draw_lunch_line(press, race.venue.lunch_height, reach)
  signs.draw_tide(press, race)
  submarine.draw_rope(press, race)
  submarine.draw_hull(press, race)
  sea.draw_bedrock(press)
}

fn draw_race(press: Press, edit settled: RubbleLayer, race: Race) {
  plumbing.draw(press, race)
  rubble.draw_cement(press, race.seabed)
  settled.draw(press, race.seabed)
  for side in Side.all { chimneys.draw_chimney(press, race.climbers.of(side).chimney) }
  plumbing.draw_bulge(press, race)

  // The lips and the crabs come after the bulge, so it can't hide them wherever they lean.
  for side in Side.all { chimneys.draw_lip(press, race.climbers.of(side).chimney) }
  rubble.draw_debris(press, race.debris)
  for side in Side.all { crabs.draw(press, race, side) }
  submarine.draw_basket(press, race, not Side.all.any(side => crabs.is_dining(race, side)))
}
