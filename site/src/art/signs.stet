// The marks that help a player to judge things: the finish line, surges, and advice over each crab.
import browser
import ../rules/race { Race }
import ../rules/side { Side }
import ../rules/vector { Vector }
import ./inks { Tint }
import ./lettering
import ./press { Press }
import ./shapes

// From this much lean, an arrow points the way to shuffle.
const worrying_lean = 24.0

// The dashes run from beside the basket until they're `reach` from the middle.
pub fn draw_lunch_line(press: Press, lunch_height: F64, reach: F64) {
  dashes = Path2D()
  for x in 60..reach.to_int_clamped() by 21 {
    for hand in [-1.0, 1.0] {
      dashes.move_to(hand * F64(x), lunch_height)
      dashes.line_to(hand * F64(x + 10), lunch_height)
    }
  }

  press.stroke(dashes, tint: inks.red, width: 3.5)
}

// The whole sea changes color, for players who can't look away from their crabs. The signs are
// beside the submarine, above where the crabs ride.
pub fn draw_tide(press: Press, race: Race) {
  if race.lunch is not none or race.tide() == :steady { return }
  is_surging = race.tide() == :surging
  press.wash(press.whole_sheet(), Tint { yellow: 4, pink: if is_surging { 2 } else { 0 } })
  for side in Side.all {
    // On a narrow sheet, the page's buttons are where the second sign would be.
    if side == :blue and press.is_narrow() { continue }
    at = Vector(220.0 * side.outward, race.venue.lunch_height + 115.0)
    press.placed(at, tilt: 0.06 * (14.0 * race.time).sin(), () => {
      if is_surging { draw_surge(press) } else { draw_warning(press) }
    })
  }
}

fn draw_warning(press: Press) {
  press.outlined(Path2D("M0 68L42 0H-42Z"), inks.yellow)
  lettering.write(press, "!", Vector(0.0, 27.0), 32.0, inks.dark)
  lettering.shout(press, "Surge", Vector(0.0, -24.0), 26.0, inks.yellow)
  lettering.shout(press, "coming", Vector(0.0, -60.0), 26.0, inks.yellow)
}

fn draw_surge(press: Press) {
  press.outlined(shapes.star(Vector {}, Vector(88.0, 72.0), 15, 0.76), inks.red)
  lettering.shout(press, "Hic!", Vector {}, 36.0, inks.yellow)
}

type Advice = get_up | go_left | go_right

fn advice(race: Race, side: Side) -> Advice? {
  // An arrow points against a lean of 24 or more, but only while shuffling would work.
  spec lean = race.climbers.of(side).lean()
  spec can_shuffle = race.lunch is none
    and race.climbers.of(side).crab.is_riding()
    and not race.spring.seats.has(side)
  claim (result == :go_left) == (can_shuffle and lean >= 24.0)
  claim (result == :go_right) == (can_shuffle and lean <= -24.0)

  // Only the crab that's about to be fired is told to get up.
  claim (result == :get_up) == (race.lunch is none and race.spring.seats == :both(side))

  climber = race.climbers.of(side)
  if race.lunch is not none or not climber.crab.is_riding() { return none }
  if race.spring.seats == :both(side) { return :get_up }
  if race.spring.seats.has(side) { return none }
  if climber.lean() >= worrying_lean { return :go_left }
  if climber.lean() <= -worrying_lean { return :go_right }
  none
}

pub fn draw_advice(press: Press, race: Race, side: Side) {
  top = race.climbers.of(side).chimney.top().at
  given = advice(race, side) else return
  match given {
    :get_up => lettering.shout(press, "Get up!", top + Vector(0.0, 86.0), 28.0, inks.yellow)
    :go_left => draw_arrow(press, side, top, -1.0, race.time)
    :go_right => draw_arrow(press, side, top, 1.0, race.time)
  }
}

fn draw_arrow(press: Press, side: Side, top: Vector, direction: F64, time: F64) {
  at = top + Vector(direction * (64.0 + 4.0 * (12.0 * time).sin()), 62.0)
  press.placed(at, stretch: Vector(direction, 1.0), () => {
    press.outlined(Path2D("M0-6H14V-15L32 0L14 15V6H0Z"), inks.player(side))
  })
}
