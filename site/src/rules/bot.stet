// The computer's crab. It has the same three keys as anyone, and like a person it only glances at
// the race now and then, and acts a moment later.
import random { Rng }
import ./crab { Order, Shuffle }
import ./race { Race }
import ./side { Side }
import ./venue { Venue }

// The bot leans against where its chimney will be `foresight` seconds from now. After a spell of
// sitting, it rests for at least `rest` seconds.
pub table Skill | title: Str | foresight: F64 | seconds_between_glances: F64 | rest: F64 {
  dozy          | "Dozy"     | 0.0            | 0.45                         | 9.0
  fair          | "Fair"     | 0.15           | 0.24                         | 6.0
  sharp         | "Sharp"    | 0.55           | 0.16                         | 3.0
}

pub type Bot {
  side: Side,
  pub readonly skill: Skill,
  rng: Rng,
  order: Order = Order {},
  next_order: Order = Order {},
  next_glance: F64 = 0.0,
  last_lean: F64 = 0.0,
  mood: Mood = Mood { is_spiteful: false, until: 4.0, nerve: 0.5 },
}

// With more `nerve`, from 0 to 1, the bot cuts things finer, and sometimes too fine.
data Mood { is_spiteful: Bool, until: F64, nerve: F64 }

pub fn Bot.new(side: Side, skill: Skill, seed: Int) -> Bot {
  Bot { side, skill, rng: random.stream(seed, Int(side)) }
}

// Call this once in each tick.
pub fn Bot.decide(edit self, race: Race) -> Order {
  if race.time >= @mood.until { @change_mood(race.time) }
  if race.time >= @next_glance { @glance(race) }
  @order
}

fn Bot.change_mood(edit self, time: F64) {
  is_spiteful = not @mood.is_spiteful
  length = (if is_spiteful { 2.0 } else { @skill.rest }) + 4.0 * @rng.float()
  @mood = Mood { is_spiteful, until: time + length, nerve: @rng.float() }
}

fn Bot.glance(edit self, race: Race) {
  lean = race.climbers.of(@side).lean()
  coming_lean = lean + (lean - @last_lean) * @skill.foresight / @skill.seconds_between_glances
  @last_lean = lean
  @next_glance = race.time + @skill.seconds_between_glances
  @order = @next_order

  // Sitting out a surge keeps its noodle off the bot's own chimney, and doubles the rival's.
  is_tempted = @mood.is_spiteful or race.tide() == :surging
  @next_order = Order {
    shuffle: shuffle_against(coming_lean),
    wants_to_sit: is_tempted and coming_lean.abs() < 45.0 and @dares_to_sit(race),
  }
}

fn shuffle_against(lean: F64) -> Shuffle {
  if lean > 10.0 { :left } else if lean < -10.0 { :right } else { :still }
}

fn Bot.dares_to_sit(self, race: Race) -> Bool {
  if race.spring.seats == :both(@side) { return race.spring.fullness() < 0.2 + @mood.nerve }
  race.venue.lunch_height - race.climbers.of(@side.rival()).height()
    > safe_gap(race.venue) - 110.0 * @mood.nerve
}

// A blast might carry a rival that's this near to the line all the way there. It carries further on
// the Ruins' broad footings, and in the Hiccup's surges.
table safe_gap(venue: Venue) -> F64 {
  :home or :narrows => 150.0
  :ruins or :hiccup => 250.0
}
