// Sit on the Vent: two crabs race up two chimneys that share one hot spring.
import icons { Icon }
import ./button { Button }
import ./keyboard { key_down, key_up }
import ./menus
import ./panel { Panel }
import ./rules/side { Side }
import ./seeds { RandomSeeds, Seeds }
import ./session
import ./speaker
import ./stage { Stage }

with Seeds = RandomSeeds {}

view Page() {
  live is_demo = session.game.mode == :demo
  live heckle =
    session.effects.hecklers.remark().map(remark => "“{remark.lines.join(" ")}”") else ""

  <main class="light" class.demo={@is_demo} on.keydown={key_down(event)} on.keyup={key_up(event)}>
    <Stage/>
    if @is_demo {
      <menus.TitleScreen/>
    } else {
      <h1 class="sr-only">"Sit on the Vent"</h1>
      <p class="heckle">{@heckle}</p>
      <div class="panels">
        for side in Side.all { <Panel side={side}/> }
      </div>
    }
    if session.is_over and session.game.race.lunch is some(lunch) {
      if session.game.scorecard.champion() is some(champion) {
        <menus.Celebration champion={champion}/>
      } else {
        <menus.Result winner={lunch.winner}/>
      }
    }
    if session.is_paused { <menus.PauseMenu/> }
    <div class="tools">
      if session.is_racing {
        <Button aria-label="Pause" on.press={session.pause()}><Icon name={icons.pause}/></Button>
      }
      <Button aria-label="Sound" aria-pressed={speaker.is_on} on.press={speaker.toggle()}>
        <Icon name={if speaker.is_on { icons.volume_2 } else { icons.volume_x }}/>
      </Button>
    </div>
  </main>
}
