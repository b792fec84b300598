# Sit on the Vent

Two crabs ride two black smokers up to a sandwich. Both chimneys share one hot spring, so the way to
attack is to help: sit on your vent, and your rival gets far too much growth. It's for two people at
one keyboard or touch screen, or for one against the computer. A race takes a minute or so, and a
match is three to five races, across four springs.

    stet run --watch    # serves it at http://127.0.0.1:8080
    stet test           # the page's tests need Chromium
    stet test --scripts # also runs those in test/, which need Python 3.10 too
    stet prove

It's written in Stet, whose pages are experimental. It has only been tried in Chromium.

## How to play

|      | Shuffle | Hold to sit |
|-|-|-|
| Pink | A, D | S |
| Blue | ←, → | ↓ |

The pads on the screen do the same, and Escape pauses. A key stays held through a pause, unless you
leave the window. Against the computer you're pink, with either set of keys.

- **Ride your chimney up to the dashed line.** When it leans one way, shuffle the other. From 24 cm
  of lean an arrow shows which way, unless you're seated. Yellow cracks mean that it's about to go,
  and streaks in the water mean a gust.
- **Sit,** and yours stops and thickens while theirs shoots up thin. You can't balance while you
  sit, and once you stand it's a moment before you can sit again.
- **If you both sit,** the seabed bulges for a second and a half, or less in a surge, and fires
  whoever sat first. Stand up sooner, and the stored water comes up your chimney. Nobody can sit
  down until it has all gone.
- **A falling chimney** knocks the other crab off, but only breaks the ring that it hits if that's a
  noodle. A noodle is what a blast lays down, and it's drawn in plain ink, with no seams, until
  sitting or rubble has made it 25 cm wide. Any other ring takes the blow, though the jolt can still
  bend it too far. Nothing breaks under a crab that has been back for less than half a second.
- **Rings with gold studs** are stout, and stop a crack from running further down.
- **Rubble** cements into the footing of any vent near it, whoever dropped it. A heap never raises a
  vent, and the chimneys always show in front of it.
- **Being fired can win.** The stored water goes up the fired crab's chimney, since its rival chose
  to stay seated. If that takes the chimney past the line, the crab wins as it lands.
- **A crab that lands on a failing noodle** may be thrown again after its half second, or win while
  the noodle holds.
- **The line runs right across the picture,** since a crab can win however far out it leans.
- **A seated crab wins** if its leaning chimney swings up to the line.
- **Pink wins an exact dead heat.**
- **From the win until the next race,** both panels keep the heights of the winning moment, though
  the chimneys may still fall.

### The match

- **The first crab to three lunches wins.** The first race is at Home, and so is the demo.
- **The loser of a race picks the next spring,** from the three that weren't just raced. Against the
  computer, you always pick. Tap one, or use Tab and Enter. No shuffle or sit key starts a race.
- **Each race starts afresh,** and its spring is named in the countdown and the pause menu.
- **The match ends** with its score, and each race's spring and winner. "New match" starts at Home,
  nil all, with the same opponent.
- **The computer is Dozy, Fair or Sharp,** as you choose. Its panel says which, and that lasts the
  match, whatever the score. It has the same three keys as you, and knows only what the screen shows
  and what a practiced player would. Dozy and Fair react later than Sharp, look less far ahead, and
  sit less often. All three like to sit out a surge, and at the Ruins and the Hiccup they stop
  blasting you further from the line.

### Restarting a race

The pause menu has "Carry on", "Restart race" and "Quit". You can restart as often as you like, in
the countdown or the race, against a friend or the computer.

- **"Restart race" asks where to race,** with the present spring first. The match's rules still
  hold, so the first race can only restart at Home, and a later one anywhere but the spring of the
  last race that was finished.
- **The game stays paused while you choose.** Tap a spring, or use Tab and Enter. No shuffle or sit
  key picks anything. "Back" returns to the pause menu, and Escape carries on with the race.
- **Picking a spring drops the race,** and counts down a new one there, with new weather and its
  clock at nought. The score and the opponent stay, and a key that's still held counts.
- **A dropped race leaves no mark on the match.** It gives nobody a lunch, isn't listed at the end,
  and doesn't keep its spring from being picked next.
- **The picture is cleared as it is between any two races.** The fish and the marine snow drift on,
  and the worms go on to their next lines.
- **A race that has been won can't be restarted,** since its lunch has been counted. So a pause
  between the win and the result has no "Restart race".

### The springs

Each has its own look and its own heckles, and none starts either crab with an advantage.

- **Home** has its vents 2.6 m apart, its line at 4.7 m, a bare seabed and steady water. The others
  differ from it only as follows.
- **The Narrows** has its vents 2.0 m apart. Rubble still reaches a footing from 1.5 m. The bulge
  never hides a crab or a chimney's lip.
- **The Ruins** has its line at 6.2 m, and the picture draws back to show it. Old rubble, in neither
  player's color, lies there from the start. It's mirrored, so the footings are equal, and it obeys
  every rule of rubble.
- **The Hiccup** gives twice the water in the last two seconds of every ten, by the race's clock.
  The picture warns for the second before, and shows the surge. Two open vents then both lay down
  noodles, and beside a sitter the open one gets it all. The seabed holds the usual amount, so a
  surge fills it twice as fast, and it fires the first sitter as soon as it's full or over.

### Touch, windows and themes

- **Working the pads never quits a match, restarts a race or ends a pause.** No menu opens over
  them, and a tap or click outside the pause menu does nothing. "Carry on" and Escape resume.
- **A tap on a button acts exactly once, whatever other fingers are down.** It acts as the finger
  lifts, on the button where it landed, unless it slid over 15 pixels.
- **A held pad stays held** while other fingers tap, even into a new match.
- **In every window from 320 by 480, either way up, the panels hide nothing of the race.** In a
  large, wide one they lie on the bedrock, beside the plumbing. Otherwise they're below the picture.
- **If the browser resets its graphics,** the picture comes back with them, rubble and all.
- **In a high-contrast theme,** the title and the headings take the theme's colors.

### Limits

- **Keys go by their place, and are labeled as on a US keyboard.** On a French one, the pad that
  says A is the Q key.
- **A key that's held from before a match begins has to be pressed again.**
- **Either player may restart a race,** and so change the loser's pick.
- **A toppling crab may leave the side of a narrow upright window for a moment.**
- **Sharp is barely harder than Fair at the Hiccup.**
- **Just holding outward is strong against the computer.** Over seeds 0 to 199, holding A beats Dozy
  in 152 races at Home, and Sharp in 109 at the Ruins.

## The rules that it keeps

The proofs cover the rules, and not the page around them. So for every rule below, it's only tested
that the keys, pads and menus ask for the right thing, that the picture and the panels show what
happened, and that the race's clock keeps real time. The proofs also say nothing of a step that
stops on an error, such as an index that's out of range.

### Proved of a match

The claims are in site/src/rules/scorecard.stet and site/src/play/game.stet.

- **A match has just one winner, the first crab with three lunches.** Each race that's won counts
  once, for its winner, and none follows the deciding one.
- **The first race is at Home, and a later one can be at any spring but the one just finished.** A
  restart offers the same springs, with the present one first. Who picks is only tested.
- **A dropped race leaves no mark on the match or the next race.** After a restart, the score, the
  race, the countdown and the computer are just as if that spring had been picked in the first
  place. That the weather is new is only tested.
- **A race that has been won can't be restarted.**
- **The computer stays Dozy, Fair or Sharp for the whole match.** How each plays is only tested.
- **Both crabs start alike at every spring:** on equal chimneys and equal footings, as far from the
  middle as each other, and with nobody seated. It's only tested that the Ruins has old rubble, and
  that it's mirrored.

### Proved of a race

These hold at every spring, whatever the players do. A race moves in ticks, 120 to the second, and
most of the claims are on `Race.advance`, in site/src/rules/race.stet, which plays one tick. The
proofs take a chimney's height and lean, the height of the ground and each spring's line as given.
Those are only tested.

- **The spring gives the same water in every tick,** but the Hiccup gives twice that in the last two
  seconds of every ten. Its warning is the second before each surge, and no other.
- **No water is lost.** All of it comes out of a vent or is stored as pressure. Two open vents share
  it alike. A vent that's sat on gets none, and an open one beside it gets at least the whole
  spring. Pressure falls whenever it has a way out. It's only tested how fast it falls, and that
  water turns into chimney.
- **A crab sits just when its player asks,** if it's on its chimney and the race isn't won. It can't
  sit down until any stored water has gone, or until it has stretched after its last sit.
- **A stretch takes 0.6 seconds, and shuffling does nothing to a crab that's seated or in flight.**
  These are proved of the crab alone. That the race tells it when it's seated is only tested.
- **A chimney that's sat on doesn't grow.** It's only tested that it thickens, and that it gains no
  height as its wobble dies away.
- **If both sit until the seabed is full, whoever sat first is fired,** and the other keeps its
  seat. The seabed holds a second and a half of the usual water. Who was first never changes while
  both sit. If they sit in the same tick, telling whose key was quicker is only tested.
- **Rubble stays where it lands.** A loose rock becomes rubble as it reaches the ground, within a
  centimeter of where it is, and never below the bare seabed. After that it's never moved or
  removed. It's only tested that every rock that lands is added to the seabed, and that none gets
  past the seabed's edge, 12 m out, where it would be pulled back in.
- **Rubble that settles near a vent adds to its footing, and no footing shrinks.** It's only tested
  how near that has to be, and that a footing broadens its chimney.
- **A thrown crab is back on its chimney within two seconds.** No second blow can delay that, and it
  can't be thrown again for half a second more.
- **A falling chimney breaks nothing off a neighbor whose rings are all at least 25 cm wide.**
  That's proved of the blow alone, and its jolt may still snap the neighbor later. It's only tested
  that the blow knocks the crab off, and that it breaks the ring that it hits just when that's a
  noodle.
- **The sandwich goes to the first crab that's on its chimney at or above the line.** If both get
  there in the same tick it goes to the higher, or to pink if they're exactly level. The winner
  never changes, and is never thrown again.
- **The heights for the panels follow the chimneys until the win,** and never change after it.
- **A player is told to shuffle against a lean of 24 cm or more,** but never while their crab is
  seated or in flight, or once the race is won. When both sit, only the first is told to get up.

### Only tested

- The physics: growing, thickening, wobbling, swaying, snapping, clobbering, what a stout ring
  stops, and the path of a falling rock.
- That a gust bends both chimneys its own way, and that a crab's weight tips its own chimney.
- That each collapse adds to its own footing, and that a broader footing carries a taller chimney.
  A worse-played or blasted attempt can still end lower than the one before.
- That good play wins, over seeds 0 to 199 and on either side. At Home, Sharp beats Fair, and Fair
  beats Dozy, in at least 115 races, and steering alone beats an idle crab in at least 140 if it's
  sharp, and 120 if it's fair. Elsewhere sharp steering does so in at least 130. At every spring,
  Sharp beats its own steering without the sitting in at least 110.
- That the slapstick stays at every spring, over the same seeds. Between Sharps, at least 180 races
  have a collapse, at least 100 have a clobbering, and the mean race takes 35 to 70 seconds at Home,
  and 25 to 75 elsewhere. Two idle crabs finish within three minutes.
- That two Sharps have the races at Home that they had before there were other springs.
- How far apart each spring's vents are, and that each race starts afresh.
- That keys and pads reach the right crab, in the order that they were pressed and for as long as
  they're held, and that a standing crab shuffles as it's told. Also the countdown, pausing,
  picking a spring, restarting from the pause menu, the heckles and the computer's play.
- That a tap on each button does what a click does while another finger is down, that a held pad
  stays held, and that a touch on a pad's place does nothing in a pause. The touches are emulated,
  and nobody has tried a real touch screen.
- That no crab jumps from one place to another.
- In 52 windows, from 320 by 480 pixels either way up: that the page and its menus fit, that no
  button is within 16 pixels of a pad, and that at each spring the panels are clear of the water,
  the plumbing and the top 40 cm of the ground.
- That the picture shows the flow, the pressure, the chimneys, the rubble, the cracks, the studs, a
  gust's streaks and the dashed line, and that its inks are grainy, out of register and overprinted
  as smoke. Tests read those back from the canvas, each in one race. They also read a plain noodle,
  the arrows, "Get up!", the submarine, its sandwich, the worms and their bubble, and crabs that are
  seated, fired, on their backs and at lunch.
- That each chimney shows in front of the rubble, with its lip, cracks and studs, in four races.
- That each spring looks different and is named in its countdown, that the Ruins shows its old
  rubble and fits the smallest window, that the bulge hides no crab or lip at the Narrows, and that
  the champion gets confetti.
- That a restarted race shows none of the dropped one's rocks, smoke, heckles, bulge or surge.
- That the dashes run from the basket to both edges at every spring.
- That the picture is the same, pixel for pixel, after Chromium's GPU process restarts, and that
  each heading has a contrast of 7 to 1 in emulated dark and light high-contrast themes. These are
  the scripts in test/. The one in slow/ resets an emulated GPU, and has to be run by hand.

The balance was tuned on races between computer players, and nobody has listened to the sound.
Without a GPU, a full-size window ran at only 15 to 20 frames a second. The race keeps its pace down
to four frames a second. It hasn't been timed with a GPU.

## The code

Everything but the test scripts is in site/src.

- **rules/** is a race and a match's scorecard, as plain values and functions. The four springs are
  its *venues*, since `Spring` is the plumbing.
- **play/** surrounds them with controls, a countdown, smoke, heckles and noises, also as plain
  values.
- **art/** draws on three plates, in pink, blue and yellow, and prints them over each other a little
  out of register. There's no black ink: the smoke and the outlines are pink over blue.
- session.stet has the page's state, and the other files beside it have its views, its keyboard, its
  fingers, its speaker and its seeds. Use button.stet's `Button` for any new button, since a plain
  one ignores a second finger.

Of Stet's own parts it uses the starter's look, the icons and widgets/dialog. It leaves
widgets/shortcuts, which reports presses, because these keys are held. It leaves widgets/toasts,
because the heckles belong in the picture, and widgets/tooltips, because the only buttons without
words are the usual icons for pause and sound. The springs are plain buttons and not widgets/menus
or widgets/list_keys, which take the arrow keys that a player may still be holding. The match's
races are a plain list, since they're never sorted or filtered as extra/data_table's rows are.
