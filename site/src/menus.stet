// What's shown before a race, in a pause, after it, and at the end of the match.
import icons { Icon }
import widgets/dialog
import ./art/alphabet
import ./button { Button }
import ./keyboard { key_down }
import ./rules/bot { Skill }
import ./rules/side { Side }
import ./rules/venue { Venue }
import ./session

pub view TitleScreen() {
  var is_choosing_opponent = false

  <section class="poster">
    <h1 aria-label="Sit on the Vent"><Lettering text="Sit on"/><Lettering text="the Vent"/></h1>
    if @is_choosing_opponent {
      <p>"Which computer will you play?"</p>
      <div class="choices opponents">
        for skill in Skill.all {
          <Button class="blue" autofocus={skill == :dozy} on.press={session.start(:solo(skill))}>
            {skill.title}
          </Button>
        }
        <Button on.press={@is_choosing_opponent = false}>"Back"</Button>
      </div>
    } else {
      <p>"Two crabs. Four hot springs. First to three lunches."</p>
      <div class="choices">
        <Button class="pink" autofocus on.press={session.start(:duel)}>"Two players"</Button>
        <Button class="blue" on.press={@is_choosing_opponent = true}>"Play the computer"</Button>
      </div>
    }
  </section>
  <section class="leaflet">
    <h2 aria-label="How to get lunch"><Lettering text="How to get lunch"/></h2>
    <Instructions/>
  </section>
}

view Instructions() {
  <dl class="instructions">
    <dt>
      "Shuffle"
      <kbd class="pink">"A"</kbd><kbd class="pink">"D"</kbd>
      <kbd class="blue">"←"</kbd><kbd class="blue">"→"</kbd>
    </dt>
    <dd>"Ride your chimney up to the dashed line. When it leans one way, go the other."</dd>
    <dt>"Hold to sit" <kbd class="pink">"S"</kbd><kbd class="blue">"↓"</kbd></dt>
    <dd>
      "Yours stops and thickens. Theirs gets the whole blast, and either snaps or reaches lunch."
    </dd>
    <dt>"Mind the bulge"</dt>
    <dd>"If you both sit, whoever sat first is fired off like a cork."</dd>
    <dt>"Fall over"</dt>
    <dd>"Ideally on their noodle. Rubble makes a broader footing for your next try."</dd>
  </dl>
}

// A key's press never leaves a dialog, so this one has to listen for itself. The pads are outside
// it, so a press there neither closes it nor takes the focus from its buttons.
pub view PauseMenu() {
  var is_choosing_spring = false
  live venue = session.game.race.venue
  live offers = session.game.scorecard.restart_offers()

  <dialog.AlertDialog
    aria-label="Paused"
    on.close={session.resume()}
    on.keydown={key_down(event)}
    on.mousedown={if event.target_is_self { event.prevent_default() }}
  >
    if @is_choosing_spring {
      <h2 aria-label="Restart race"><Lettering text="Restart race"/></h2>
      <p class="picker">"Where will you race?"</p>
      <Springs offers={@offers} on.pick={session.restart_at(value)}/>
      <div class="choices"><Button on.press={@is_choosing_spring = false}>"Back"</Button></div>
    } else {
      <h2 aria-label="Paused"><Lettering text="Paused"/></h2>
      <p class="venue"><b>"{@venue.title}. "</b>{about(@venue)}</p>
      <Instructions/>
      <div class="choices one-row">
        <Button class="yellow" autofocus on.press={session.resume()}>"Carry on"</Button>
        if not @offers.is_empty() {
          <Button on.press={@is_choosing_spring = true}>"Restart race"</Button>
        }
        <Button on.press={session.start(:demo)}>"Quit"</Button>
      </div>
    }
  </dialog.AlertDialog>
}

pub view Result(winner: Side) {
  live headline = "{winner.title} gets lunch!"
  live card = session.game.scorecard
  live offers = @card.offers()

  <section class="leaflet result race-over">
    <h2 aria-label={@headline}><Lettering text={@headline}/></h2>
    <p class="score">"Pink {@card.lunches(:pink)}, Blue {@card.lunches(:blue)}"</p>
    if session.game.picker() is some(side) {
      <p class="picker">
        if session.game.mode == :duel { "{side.title} picks" } else { "You pick" }
        " the next spring."
      </p>
    }
    <Springs offers={@offers} on.pick={session.race_at(value)}/>
    <Button class="quit" on.press={session.start(:demo)}>"Quit"</Button>
  </section>
}

view Springs(offers: [Venue], on.pick: Venue) {
  <div class="springs">
    for i, venue in offers key i {
      <Button
        class="yellow"
        aria-label={venue.title}
        aria-describedby="about-{venue.name}"
        autofocus={i == 0}
        on.press={on.pick(venue)}
      >
        <b>{venue.title}</b>
        <small id="about-{venue.name}">{about(venue)}</small>
      </Button>
    }
  </div>
}

table about(venue: Venue) -> Str {
  :home    => "Steady water and a bare seabed."
  :narrows => "Close vents, and closer neighbors."
  :ruins   => "A higher line, over old rubble."
  :hiccup  => "A surge every ten seconds."
}

pub view Celebration(champion: Side) {
  live headline = "{champion.title} wins the match!"
  live card = session.game.scorecard

  <section class="leaflet result celebration">
    <h2 aria-label={@headline}><Lettering text={@headline}/></h2>
    <p class="score">"{@card.lunches(champion)} to {@card.lunches(champion.rival())}"</p>
    <ol class="finishes">
      for i, finish in @card.finishes key i {
        <li class={finish.winner.name}>
          "{finish.venue.title} " <b><Icon name={icons.sandwich}/>{finish.winner.title}</b>
        </li>
      }
    </ol>
    <div class="choices">
      <Button class="yellow" autofocus on.press={session.start(session.game.mode)}>
        "New match"
      </Button>
      <Button on.press={session.start(:demo)}>"Quit"</Button>
    </div>
  </section>
}

// A line in the game's own capitals, printed in both inks.
view Lettering(text: Str) {
  live line = alphabet.set(text)

  <svg class="lettering" viewBox="-2 -12 {@line.width + 4.0} 14.5" aria-hidden="true">
    for side in Side.all {
      <g class={side.name}>
        for i, letter in @line.letters key i {
          <path d={letter.strokes} transform="translate({letter.x} {letter.bounce}) scale(1 -1)"/>
        }
      </g>
    }
  </svg>
}
