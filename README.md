# Sit on the Vent

Two crabs ride two black smokers up to a sandwich. Both chimneys share one hot spring, so the way to
attack is to help: sit on your vent, and your rival gets far too much growth. It's for two people at
one keyboard or touch screen, or for one against the computer. A race takes about a minute.

    stet run --watch    # serves it at http://127.0.0.1:8080
    stet test           # the page's tests need Chromium
    stet prove

It's written in Stet, whose pages are experimental. It has only been tried in Chromium.

## How to play

|      | Shuffle | Hold to sit |
|-|-|-|
| Pink | A, D | S |
| Blue | ←, → | ↓ |

The pads on the screen do the same, and Escape pauses. Against the computer you're pink, with either
set of keys, and it plays better once you're ahead on lunches.

- **Ride your chimney up to the dashed line.** When it leans one way, shuffle the other. Yellow
  cracks mean that it's about to go, and streaks in the water mean a gust.
- **Sit,** and yours stops and thickens while theirs shoots up thin. You can't balance while you
  sit, and once you stand it's a moment before you can sit again.
- **If you both sit,** the seabed bulges for a second and a half, and fires whoever sat first. Stand
  up sooner, and the stored water comes up your chimney. Nobody can sit down until it has all gone.
- **A falling chimney** knocks the other crab off, and breaks the ring that it hits. Rings with gold
  studs are stout enough to take the blow, and they stop a crack from running further down.
- **Rubble** cements into the footing of any vent near it, whoever dropped it. A rematch is on a
  fresh seabed.

## The rules that it keeps

These are proved for every tick of a race, whatever the players do. Most of the claims are on
`Race.advance`, in site/src/rules/race.stet.

- **No water is lost.** All of it comes out of a vent or is stored as pressure. A vent that's sat on
  gets none, and then an open one gets at least the whole spring. Pressure drains once it has a way
  out.
- **A full seabed fires whoever sat first,** and the other crab keeps its seat.
- **Rubble stays where it lands.** No settled piece is ever moved or removed, and no footing shrinks.
  A piece that settles near a vent adds to that vent's footing.
- **A thrown crab is back on its chimney within two seconds** of the race's clock. No second blow can
  delay that, and it can't be thrown again for half a second more.
- **The sandwich goes to a crab that's on its chimney at the height of the line,** as soon as there is
  one, and the winner never changes. Measuring that height is only tested.

These are only tested:

- The physics: growing, thickening, swaying, snapping, clobbering, and where a rock comes down.
- That each collapse adds to its own footing, and that a broader footing carries a taller chimney.
  A worse-played or blasted attempt can still end lower than the one before.
- That keys and pads reach the right crab, in the order that they were pressed, and that a crab obeys
  them. Also the countdown, pausing, the score and the computer's play.
- That the picture shows the flow, the pressure, the chimneys and the rubble. Tests read those back
  from the canvas.

The balance was tuned on races between computer players, and nobody has listened to the sound.
Without a GPU, a full-size window ran at only 15 to 20 frames a second. The race keeps its pace down
to four frames a second. It hasn't been timed with a GPU.

## The code

Everything is in site/src.

- **rules/** is one race, as plain values and functions.
- **play/** surrounds it with controls, a score, smoke, heckles and noises, also as plain values.
- **art/** draws on three plates, in pink, blue and yellow, and prints them over each other a little
  out of register. There's no black ink: the smoke and the outlines are pink over blue.
- session.stet has the page's state, and the other files beside it have its views and its speaker.

Of Stet's own parts it uses the starter's look, the icons and widgets/dialog. It leaves
widgets/shortcuts, which reports presses, because these keys are held. It leaves widgets/toasts,
because the heckles belong in the picture, and widgets/tooltips, because the only buttons without
words are the usual icons for pause and sound.
