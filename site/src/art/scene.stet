// The whole picture, from back to front.
import ../rules/race { Race }
import ../rules/side { Side }
import ./chimneys
import ./crabs
import ./plumbing
import ./press { Press }
import ./sea
import ./signs
import ./submarine

pub fn draw(press: Press, race: Race) {
  sea.draw_water(press, race.time)
  submarine.draw_beam(press, race.time)
  signs.draw_lunch_line(press)
  submarine.draw_rope(press, race)
  submarine.draw_hull(press, race.time)
  sea.draw_bedrock(press)
  plumbing.draw(press, race.spring, race.time)
  chimneys.draw_cement(press, race.seabed)
  for side in Side.all { chimneys.draw_chimney(press, race.climbers.of(side).chimney) }
  chimneys.draw_rubble(press, race.seabed)
  plumbing.draw_bulge(press, race.spring, race.seabed, race.time)
  chimneys.draw_debris(press, race.debris)
  for side in Side.all { crabs.draw(press, race, side) }
  submarine.draw_basket(press, race, not Side.all.any(side => crabs.is_dining(race, side)))
  for side in Side.all { signs.draw_advice(press, race, side) }
}
