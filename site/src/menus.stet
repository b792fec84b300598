// What's shown before a race, in a pause and after it.
import widgets/dialog
import ./art/alphabet
import ./keyboard { key_down }
import ./rules/bot { Skill }
import ./rules/side { Side }
import ./session

pub view TitleScreen() {
  var is_choosing_opponent = false

  <section class="poster">
    <h1 aria-label="Sit on the Vent"><Lettering text="Sit on"/><Lettering text="the Vent"/></h1>
    if @is_choosing_opponent {
      <p>"Which computer will you play?"</p>
      <div class="choices opponents">
        for skill in Skill.all {
          <button class="blue" autofocus={skill == :dozy} on.click={session.start(:solo(skill))}>
            {skill.title}
          </button>
        }
        <button on.click={@is_choosing_opponent = false}>"Back"</button>
      </div>
    } else {
      <p>"Two crabs. One hot spring. One sandwich."</p>
      <div class="choices">
        <button class="pink" autofocus on.click={session.start(:duel)}>"Two players"</button>
        <button class="blue" on.click={@is_choosing_opponent = true}>"Play the computer"</button>
      </div>
    }
  </section>
  <section class="leaflet">
    <h2 aria-label="How to get lunch"><Lettering text="How to get lunch"/></h2>
    <Instructions/>
  </section>
}

view Instructions() {
  <dl class="instructions">
    <dt>
      "Shuffle"
      <kbd class="pink">"A"</kbd><kbd class="pink">"D"</kbd>
      <kbd class="blue">"←"</kbd><kbd class="blue">"→"</kbd>
    </dt>
    <dd>"Ride your chimney up to the dashed line. When it leans one way, go the other."</dd>
    <dt>"Hold to sit" <kbd class="pink">"S"</kbd><kbd class="blue">"↓"</kbd></dt>
    <dd>
      "Yours stops and thickens. Theirs gets the whole blast, and either snaps or reaches lunch."
    </dd>
    <dt>"Mind the bulge"</dt>
    <dd>"If you both sit, whoever sat first is fired off like a cork."</dd>
    <dt>"Fall over"</dt>
    <dd>"Ideally on their noodle. Rubble makes a broader footing for your next try."</dd>
  </dl>
}

// A key's press never leaves a dialog, so this one has to listen for itself.
pub view PauseMenu() {
  <dialog.Dialog aria-label="Paused" on.close={session.resume()} on.keydown={key_down(event)}>
    <h2 aria-label="Paused"><Lettering text="Paused"/></h2>
    <Instructions/>
    <div class="choices">
      <button class="yellow" autofocus on.click={session.resume()}>"Carry on"</button>
      <button on.click={session.start(:demo)}>"Quit"</button>
    </div>
  </dialog.Dialog>
}

pub view Result(winner: Side) {
  live headline = "{winner.title} gets lunch!"

  <section class="leaflet result">
    <h2 aria-label={@headline}><Lettering text={@headline}/></h2>
    <p class="score">"Pink {session.game.lunches.pink}, Blue {session.game.lunches.blue}"</p>
    <p>"There's another sandwich over the next spring."</p>
    <div class="choices">
      <button class="yellow" autofocus on.click={session.race_again()}>"Race again"</button>
      <button on.click={session.start(:demo)}>"Quit"</button>
    </div>
  </section>
}

// A line in the game's own capitals, printed in both inks.
view Lettering(text: Str) {
  live line = alphabet.set(text)

  <svg class="lettering" viewBox="-2 -12 {@line.width + 4.0} 14.5" aria-hidden="true">
    for side in Side.all {
      <g class={side.name}>
        for i, letter in @line.letters key i {
          <path d={letter.strokes} transform="translate({letter.x} {letter.bounce}) scale(1 -1)"/>
        }
      </g>
    }
  </svg>
}
