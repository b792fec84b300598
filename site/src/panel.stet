// A player's corner of the screen: their score and height, and pads that stand in for their keys.
import icons { Icon }
import ./fingers
import ./play/controls { Hold, Holder, Key, Move }
import ./play/game { is_computer }
import ./rules/crab { Order }
import ./rules/race { Race }
import ./rules/side { Side }
import ./rules/spring
import ./session

pub view Panel(side: Side) {
  live is_bot = is_computer(session.game.mode, side)
  live lunches = session.game.scorecard.lunches(side)
  live height = progress(session.game.race, side)
  live doing = activity(session.game.race, side)

  <section class="panel {side.name}" aria-label={side.title}>
    <div class="figures">
      <h2>
        {side.title} if @is_bot and session.game.mode is :solo(opponent) {
          <small>" {opponent.title}"</small>
        }
      </h2>
      <p class="activity">{@doing}</p>
      <p class="height">{@height}</p>
      <p class="lunches"><Icon name={icons.sandwich}/>{@lunches.with_noun("lunch", "lunches")}</p>
    </div>
    <div class="pads">
      for key in Key.all {
        if key.side == side { <Pad stands_for={key} is_bot={@is_bot}/> }
      }
    </div>
  </section>
}

// A pad hears the mouse by its pointer events, and fingers by their touch events. A finger has
// pointer events too, but they stop once any finger scrolls, so the pad takes no hold from those.
// The empty `on.pointermove` makes the pad follow a pointer that slides off it, until that lifts.
view Pad(stands_for: Key, is_bot: Bool) {
  live is_down = asks_for(session.game.orders.of(stands_for.side), stands_for.move)

  fn press(holder: Holder, time_stamp: F64) {
    if not is_bot { session.press(Hold { key: stands_for, holder }, time_stamp) }
  }

  fn release(holder: Holder, time_stamp: F64) {
    session.release(Hold { key: stands_for, holder }, time_stamp)
  }

  fn lift(handle: EventHandle) {
    for finger in fingers.of(handle) { release(:finger(finger.number), finger.time_stamp) }
  }

  <button
    class="pad"
    tabindex="-1"
    aria-label="{stands_for.side.title} {stands_for.move.name}"
    aria-pressed={@is_down}
    disabled={is_bot}
    on.pointerdown={if not event.touch { press(:pointer(event.id), event.time_stamp) }}
    on.pointermove={}
    on.pointerup={release(:pointer(event.id), event.time_stamp)}
    on.pointercancel={release(:pointer(event.id), event.time_stamp)}
    on.touchstart={
      for finger in fingers.of(event.handle) { press(:finger(finger.number), finger.time_stamp) }
    }
    on.touchend={lift(event.handle)}
    on.touchcancel={lift(event.handle)}
    on.contextmenu.prevent={}
  >
    <b>{stands_for.cap}</b>
    <small>{stands_for.move.name}</small>
  </button>
}

fn asks_for(order: Order, move: Move) -> Bool {
  match move {
    :left => order.shuffle == :left
    :right => order.shuffle == :right
    :sit => order.wants_to_sit
  }
}

fn progress(race: Race, side: Side) -> Text {
  "{meters(race.official_height(side))} of {meters(race.venue.lunch_height)} m"
}

// This rounds down, so that it never shows the height of lunch too soon.
fn meters(height: F64) -> Text { ((max(0.0, height) / 10.0).floor() / 10.0).to_fixed(1) }

fn activity(race: Race, side: Side) -> Str {
  crab = race.climbers.of(side).crab
  if race.lunch is some(lunch) {
    return if lunch.winner == side { "Eating" } else { "Hungry" }
  }

  if not crab.is_riding() {
    return match crab.pratfall {
      :tumble => "Tumbling"
      :clobbered => "Clobbered"
      :cork => "Fired"
    }
  }

  if race.spring.seats.has(side) { return "Thickening" }
  if spring.is_blast(race.spring.flow.of(side)) { "Full blast" } else { "Rising" }
}
