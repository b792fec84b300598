// The whole picture, from back to front.
import ../rules/race { Race }
import ../rules/side { Side }
import ./chimneys
import ./press { Press }
import ./sea

pub fn draw(press: Press, race: Race) {
  sea.draw_water(press, race.time)
  chimneys.draw_cement(press, race.seabed)
  for side in Side.all { chimneys.draw_chimney(press, race.climbers.of(side).chimney) }
  sea.draw_bedrock(press)
  chimneys.draw_rubble(press, race.seabed)
  chimneys.draw_debris(press, race.debris)
}
