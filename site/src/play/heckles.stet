// What the tube worms shout, and when.
import ../rules/event { Event }
import ../rules/race { Race }
import ../rules/side { Side }
import ../rules/venue { Venue }

pub const remark_seconds = 2.8

// Only big news interrupts a remark before there has been time to read it.
const reading_seconds = 1.6
const longest_silence = 4.0

type Topic = sitting | standoff | cork | snap | clobber | win | gust | nearly | lull

fn script(venue: Venue, topic: Topic) -> [Str] {
  match venue {
    :home => at_home(topic)
    :narrows => at_the_narrows(topic)
    :ruins => at_the_ruins(topic)
    :hiccup => at_the_hiccup(topic)
  }
}

// A slash marks where the line breaks in a speech bubble, and a star stands for the crab's name.
table at_home(topic: Topic) -> [Str] {
  :sitting  => ["Oh, how/generous!", "Warm enough/for you, *?", "Bottoms down!", "Is that/a strategy?", "I smell/bisque.", "Too kind,/*!"]
  :standoff => ["* sat first./I saw it.", "This ends/well.", "Cover your/gills!"]
  :cork     => ["Champagne!", "Send us/a postcard!", "Crabs can fly!/Briefly.", "Mind the/submarine!"]
  :snap     => ["Timber!", "Overcooked/noodle!", "Lovely rubble,/*!", "Call that/a chimney?", "Again! Again!", "Nice dive./Three points."]
  :clobber  => ["Meet the/neighbors!", "Right in/the shell!", "Walk it off!/Sideways!"]
  :win      => ["Save us/the crusts!", "Always liked/you, *.", "We don't even/have mouths."]
  :gust     => ["Who left the/door open?", "Hold on to/your tubes!", "Bit drafty."]
  :nearly   => ["* can smell/the mustard!", "Don't look/down, *!", "Ooh, nearly!"]
  :lull     => ["I've seen/faster coral.", "Somebody sit/on something!", "Two centuries/I've waited.", "That bread's/getting soggy."]
}

table at_the_narrows(topic: Topic) -> [Str] {
  :sitting  => ["Budge up,/*!", "Is this/seat taken?", "Cozy,/isn't it?", "Mind your/elbows!"]
  :standoff => ["* sat first./No room to run.", "Breathe in,/everybody!"]
  :cork     => ["Only way out/is up!", "More room/for us!"]
  :snap     => ["Fall on your/own side!", "That echoed/nicely.", "Tight squeeze,/*?", "Coming/through!"]
  :clobber  => ["Personal/space!", "Thin walls,/eh, *?", "Love thy/neighbor!"]
  :win      => ["Squeaked it,/*!", "A narrow/victory!"]
  :gust     => ["It's a/wind tunnel!", "Shut that/canyon!"]
  :nearly   => ["Squeeze/through, *!", "There's a claw/in it!"]
  :lull     => ["Echo!/Echo! Echo!", "Who's on/my tube?"]
}

table at_the_ruins(topic: Topic) -> [Str] {
  :sitting  => ["That's a/listed vent!", "Sitting on/history, *?", "No touching/the exhibits!", "Posing for/a statue?"]
  :standoff => ["* sat first./It is written.", "This is how/Atlantis went."]
  :cork     => ["Icarus tried/that too.", "To the gods/with you!"]
  :snap     => ["Decline/and fall!", "One more for/the museum.", "Not built in/a day, *.", "They don't make/them like that."]
  :clobber  => ["Et tu,/neighbor?", "A classical/education!", "Pillar to post,/*!"]
  :win      => ["Hail, *!", "Came, saw,/had lunch."]
  :gust     => ["The winds/of time!", "There goes/the roof."]
  :nearly   => ["Immortality/awaits, *!", "The last lot/got that far."]
  :lull     => ["I remember/this new.", "It was all/kelp, once."]
}

table at_the_hiccup(topic: Topic) -> [Str] {
  :sitting  => ["That won't/cure it, *.", "Hic!/Pardon me.", "Try holding/your breath!", "Go on,/burp it!"]
  :standoff => ["* sat first./Hic!", "Better out/than in!"]
  :cork     => ["Bless you!", "That's one way/to cure it."]
  :snap     => ["Tim, hic,/ber!", "Something/you ate, *?", "A slight/hiccup.", "Upside down/might help!"]
  :clobber  => ["A good fright/should do it!", "Pat on the/back, *?", "Boo!/Any better?"]
  :win      => ["Don't gulp it,/*!", "Hic, hic,/hooray!"]
  :gust     => ["That's just/trapped wind.", "Oh, do/excuse us."]
  :nearly   => ["One more hic,/*!", "Nearly, hic,/there!"]
  :lull     => ["I think it's/stopped. Hic!", "Glass of water,/anyone?"]
}

// `side` is the crab that it's about, whose neighbors say it.
pub data Remark { lines: List<Text>, side: Side }

pub type Hecklers {
  latest: Remark? = none,
  pub readonly seconds_since_remark: F64 = remark_seconds,
  // The worms go through a topic's lines in turn, so they seldom repeat themselves.
  times_raised: Map<(Venue, Topic), Int> = Map(),
}

pub fn Hecklers.new() -> Hecklers { Hecklers {} }

pub fn Hecklers.remark(self) -> Remark? {
  if @seconds_since_remark < remark_seconds { @latest } else { none }
}

pub fn Hecklers.hush(edit self) { @seconds_since_remark = remark_seconds }

pub fn Hecklers.watch(edit self, seconds: F64, race: Race, events: [Event]) {
  @seconds_since_remark += seconds
  for (topic, side) in events.filter_map(topic_of) {
    if @seconds_since_remark >= reading_seconds or topic is :standoff | :cork | :win {
      @say(race.venue, topic, side)
    }
  }

  if @seconds_since_remark > remark_seconds + longest_silence and race.lunch is none {
    @make_small_talk(race)
  }
}

fn topic_of(event: Event) -> (Topic, Side)? {
  match event {
    :sat(side) => (:sitting, side)
    :standoff(first) => (:standoff, first)
    :corked(side, _) => (:cork, side)
    :snapped(side, _) => (:snap, side)
    :clobbered(side, _) => (:clobber, side)
    :won(side) => (:win, side)
    :rock_landed(_, _) => none
  }
}

fn Hecklers.make_small_talk(edit self, race: Race) {
  leader = if race.climbers.pink.height() > race.climbers.blue.height() {
    Side.pink
  } else {
    Side.blue
  }

  if race.climbers.of(leader).height() > 0.8 * race.venue.lunch_height {
    @say(race.venue, :nearly, leader)
  } else {
    @say(race.venue, if race.current().abs() > 0.5 { :gust } else { :lull }, leader.rival())
  }
}

fn Hecklers.say(edit self, venue: Venue, topic: Topic, side: Side) {
  edit times = @times_raised.get_or_insert((venue, topic), 0)
  lines = script(venue, topic)
  words = lines[times % lines.size].replace("*", side.title)
  times += 1
  @latest = Remark { lines: words.split('/').list().map(line => Text(line)), side }
  @seconds_since_remark = 0.0
}
