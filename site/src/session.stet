// The page's state, and everything that changes it.
import ./play/controls { Hold }
import ./play/effects { Effects }
import ./play/game { Game, Mode }
import ./play/inputs { Change, Inputs }
import ./play/noises
import ./rules/venue { Venue }
import ./seeds { Seeds }
import ./speaker

// How long the winner has the screen to itself, before the result or the next demo.
const gloating_seconds = 1.2
const demo_gloating_seconds = 4.0

pub var game = Game(:demo, Seeds.next())
pub var effects = Effects {}
var inputs = Inputs()
pub var is_paused = false

live seconds_since_lunch = @game.race.seconds_since_lunch()
pub live is_over = @game.mode != :demo and @seconds_since_lunch > gloating_seconds
pub live is_racing = @game.mode != :demo and not @is_over

live is_running = @is_racing and not @is_paused
live count = @game.count()

pub fn start(mode: Mode) {
  if mode != :demo { speaker.wake() }
  @game = Game(mode, Seeds.next())
  @effects.clear()
  @is_paused = false
  @inputs.interrupt(if mode == :demo { :title_screen } else { :new_match })
}

pub fn race_at(venue: Venue) {
  @game.race_at(venue, Seeds.next())
  @effects.clear()
  @inputs.interrupt(:new_race)
}

pub fn restart_at(venue: Venue) {
  @game.restart_at(venue, Seeds.next())
  @effects.clear()
  @inputs.interrupt(:new_race)
  resume()
}

pub fn pause() { @is_paused = @is_racing }

pub fn resume() { @is_paused = false }

pub fn press(hold: Hold, time_stamp: F64) {
  @inputs.hear(Change { hold, is_down: true, time_stamp })
}

pub fn release(hold: Hold, time_stamp: F64) {
  @inputs.hear(Change { hold, is_down: false, time_stamp })
}

pub fn advance(seconds: F64, now: F64) {
  if @is_paused { return }
  events = @inputs.play(edit @game, seconds, now)
  @effects.advance(seconds, @game.race, events)
  if @game.mode != :demo { speaker.play(events.flat_map(noises.for_event)) }
  if @game.mode == :demo and @seconds_since_lunch > demo_gloating_seconds { start(:demo) }
}

task pause_when_away {
  loop {
    await Window.wait_for(["blur", "visibilitychange"])
    pause()
    @inputs.interrupt(:leaving_the_window)
  }
}

task sound_countdown {
  run while @is_running
  restart on @count

  speaker.play([noises.for_count(@count)])
}

task sound_celebration {
  run while @is_over and @game.scorecard.champion() is not none

  speaker.play(noises.for_champion())
}

task sound_warnings {
  run while @is_running

  loop {
    await sleep(110ms)
    speaker.play(noises.warnings(@game.race))
  }
}
