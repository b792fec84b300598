// Plays a match for two on the page, beside a twin of it that tells a test where things should be
// drawn. A test that does this needs a FixedSeed, so that both have the same weather.
import test_tabs { BrowserTab, wait }
import ../play/controls { Controls, Hold, Key }
import ../play/game { Game }
import ../rules/debris { Debris }
import ../rules/side { Side }
import ../rules/venue { Venue }
import ../seeds { Seeds }
import ./page { Device, countdown, restart_at, small_phone, start_match }
import ./picture { Picture, resize_to_life_size }

// A key that's pressed after the countdown can reach the page a little later than it does the twin.
pub data Watched { tab: BrowserTab, twin: Game, held: Controls }

// Begins the countdown at this spring, with these keys held. Any spring but Home comes after a
// short first race, which needs the seed to be 1.
pub fn watch(venue: Venue, keys: [Key] = []) -> Watched {
  tab = start_match(Device { ..small_phone, is_calm: true })
  var watched = Watched { tab, twin: Game(:duel, Seeds.next()), held: Controls {} }
  if venue != :home {
    watched.finish_a_short_race()
    watched.pick(venue, [])
  }

  for key in keys { watched.press(key) }
  watched
}

// With seed 1, blue wins at Home, and the result is up by the end of this.
pub fn Watched.finish_a_short_race(edit self) {
  for key in [Key.down, :s] { @press(key) }
  @skip_into_the_race(24.0)
}

pub fn Watched.picture(self) -> Picture { Picture(@tab, @twin.race.venue) }

pub fn Watched.press(edit self, key: Key) {
  @tab.key_down(key.name)
  @held.press(Hold { key })
}

pub fn Watched.release(edit self, key: Key) {
  @tab.key_up(key.name)
  @held.release(Hold { key })
}

pub fn Watched.play(edit self, seconds: F64) {
  wait(Duration.from_ms((1000.0 * seconds).to_int_clamped()))
  _ = @twin.advance(seconds, @held)
}

// Plays on in a small window, which is quicker to draw, and ends with a frame at life size.
pub fn Watched.skip(edit self, seconds: F64) {
  @tab.resize(small_phone.width, small_phone.height)
  @play(seconds - 0.25)
  resize_to_life_size(@tab, @twin.race.venue)
  @play(0.25)
}

// Skips the whole countdown, and then these first seconds of the race.
pub fn Watched.skip_into_the_race(edit self, seconds: F64) {
  @skip(F64(countdown.ms()) / 1000.0 + seconds)
}

// Picks the next spring from the result, and holds these keys in place of any others.
pub fn Watched.pick(edit self, venue: Venue, keys: [Key]) {
  for hold in copy @held.holds { @release(hold.key) }
  @tab.click(venue.title)
  @twin.race_at(venue, Seeds.next())
  for key in keys { @press(key) }
}

pub fn Watched.restart(edit self, venue: Venue) {
  restart_at(@tab, venue.title)
  @twin.restart_at(venue, Seeds.next())
}

// Falling rocks and thrown crabs do pass in front of the chimneys.
pub fn Watched.is_commotion(self) -> Bool {
  @twin.race.debris != Debris {}
    or Side.all.any(side => @twin.race.climbers.of(side).crab.recovery > 0)
}
