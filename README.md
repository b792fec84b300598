# Sit on the Vent

Two crabs race up two growing chimneys to a sandwich. Both chimneys share one hot spring, so the way
to attack is to help: sit on your vent, and your rival gets far too much growth. It's a web page,
for two people at one keyboard or touch screen, or for one against the computer.

## Play a first race

Run this in the project's folder, and open http://127.0.0.1:8080.

    stet run --watch

|      | Shuffle | Hold to sit |
|-|-|-|
| Pink | A, D | S |
| Blue | ←, → | ↓ |

The pads on the screen do the same as the keys, and Escape pauses. Against the computer you're pink,
with either set of keys.

To see the joke, click "Two players", and then hold S. Pink sits as the countdown ends, and two
seconds later the panels read:

    Pink            Blue
    Thickening      Full blast
    0.3 of 4.7 m    1.3 of 4.7 m

Nobody is balancing blue, so its chimney snaps a few seconds after that. But keep holding S, and
blue rises again on its own rubble until it gets lunch. To win, you have to know when to stand up.

## The rules

### A race

- **The first crab to ride its chimney up to the dashed line wins.** It takes a minute or so.
- **When your chimney leans one way, shuffle the other.** From 24 cm of lean an arrow shows which
  way. Yellow cracks mean that it's about to snap, and streaks in the water mean a gust.
- **Sit, and your chimney stops and thickens.** Theirs gets the whole blast, and shoots up as a thin
  *noodle*. You can't balance while you sit, and once you stand you stretch for 0.6 seconds before
  you can sit again.
- **If you both sit, whoever sat first is fired** when the seabed is full, which takes a second and
  a half of the usual water. The stored water comes up the chimney of the crab that's fired, or that
  stands up sooner, and nobody can sit down until it has all gone.
- **A falling chimney knocks the other crab off,** but only breaks the ring that it hits if that's a
  noodle. A noodle is drawn in plain ink, with no seams, until sitting or rubble has made it 25 cm
  wide. Any other ring takes the blow, though the jolt can still bend it too far.
- **A thrown crab is back within two seconds.** For half a second more it can't be thrown again, and
  nothing breaks under it.
- **Rubble stays where it lands,** and cements into the footing of any vent within 1.5 m, whoever
  dropped it. A broader footing carries a taller chimney.
- **Rings with gold studs are stout,** and stop a crack from running further down.

### A match

- **The first crab to three lunches wins.** The first race is at Home, and so is the demo.
- **The loser of a race picks the next spring,** from the three that weren't just raced. Against the
  computer, you always pick. Tap one, or use Tab and Enter. No shuffle or sit key picks anything.
- **Each race starts afresh,** with new weather, and its spring is named in the countdown and the
  pause menu.
- **The match ends with its score,** and each race's spring and winner. "New match" starts again at
  nil all, with the same opponent.
- **The computer is Dozy, Fair or Sharp for the whole match,** as you choose and its panel says.

### The springs

Each has its own look and its own heckles, and none starts either crab with an advantage.

- **Home** has its vents 2.6 m apart, its line at 4.7 m, a bare seabed and steady water. The others
  differ from it only as follows.
- **The Narrows** has its vents 2.0 m apart.
- **The Ruins** has its line at 6.2 m, and the picture draws back to show it. Old rubble, in neither
  player's color, lies there from the start. It's mirrored, and obeys every rule of rubble.
- **The Hiccup** surges with twice the water in the last two seconds of every ten, by the race's
  clock. The picture warns for the second before, and shows the surge. Two open vents then both lay
  down noodles, a sitter's rival gets it all, and the seabed fills twice as fast.

### Pausing and restarting

The pause menu has "Carry on", "Restart race" and "Quit". Escape always carries on with the race.

- **You can restart as often as you like,** in the countdown or the race, against a friend or the
  computer. A race that has been won can't be restarted, so its pause menu doesn't offer that.
- **A restart offers any spring that the race could have begun at,** with the present one first. So
  the first race can only restart at Home. You pick as you do between races, while the game stays
  paused, and "Back" returns to the pause menu.
- **The dropped race leaves no mark.** It gives nobody a lunch, isn't listed at the end, and doesn't
  keep its spring from being picked next. The score and the opponent stay, and the new race counts
  down with its clock at nought. As between any two races, the picture is cleared, but the fish and
  the marine snow drift on, and the worms go on to their next lines.

## Rare rulings

### Close finishes

- **If both crabs reach the line in the same tick,** the higher wins, or pink if they're exactly
  level. There are 120 ticks to a second.
- **A crab can win however far out it leans,** so the line runs right across the picture. A seated
  crab wins if its leaning chimney swings up to the line.
- **Being fired can win.** If the stored water takes the chimney past the line, its crab wins as it
  lands. A crab that lands on a failing noodle may win while that holds, or be thrown again.
- **From the win until the next race,** both panels keep the heights of the winning moment, though
  the chimneys may still fall.

### The computer

It has the same three keys as you, and knows only what the screen shows and what a practiced player
would. Dozy and Fair react later than Sharp, look less far ahead, and sit less often. All three like
to sit out a surge, and at the Ruins and the Hiccup they stop blasting you further from the line.

### Keys and touch

- **A key or a pad stays held** through a pause, a restart and the pick of a spring, unless you
  leave the window. A pad also stays held while other fingers tap, even into a new match.
- **Working the pads never quits a match, restarts a race or ends a pause.** No menu opens over
  them, and a tap or click outside the pause menu does nothing.
- **A tap on a button acts exactly once, whatever other fingers are down.** It acts as the finger
  lifts, on the button where it landed, unless it slid over 15 pixels.

### The picture

- **In every window from 320 by 480, either way up, the panels hide nothing of the race.** In a
  large, wide one they lie on the bedrock, beside the plumbing. Otherwise they're below the picture.
- **A heap never raises a vent,** and the chimneys always show in front of it. The bulging seabed
  never hides a crab or a chimney's lip, even at the Narrows.
- **If the browser resets its graphics,** the picture comes back with them, rubble and all.
- **In a high-contrast theme,** the title and the headings take the theme's colors.

## Limits

- Keys go by their place, and are labeled as on a US keyboard. On a French one, the pad that says A
  is the Q key.
- A key that's held from before a match begins has to be pressed again.
- Either player may restart a race, and so change the loser's pick.
- A toppling crab may leave the side of a narrow upright window for a moment.
- Sharp is barely harder than Fair at the Hiccup.
- Just holding outward is strong against the computer. Over seeds 0 to 199, holding A beats Dozy in
  152 races at Home, and Sharp in 109 at the Ruins.
- The game keeps its pace down to four frames a second, and slows below that. Without a GPU, a
  full-size window ran at only 15 to 20. It hasn't been timed with one.
- It's written in Stet, whose pages are experimental, and has only been tried in Chromium. Nobody
  has tried a real touch screen or listened to the sound, and the balance was tuned on races between
  computer players.

## What's proved

The proofs cover the rules, at every spring and whatever the players do, and not the page around
them. They take a chimney's height and lean, the height of the ground and each spring's line as
given. They say nothing of a step that stops on an error, such as an index that's out of range.

These are proved of a match, in rules/scorecard.stet and play/game.stet:

- **It has just one winner,** the first with three lunches. Each race that's won counts once, for
  its winner, and none follows the deciding one.
- **Each race can be at just the springs that the rules allow,** whether it's the first, the next or
  a restart, and no win can be taken back. After a restart, the score, the race, the countdown and
  the computer are just as if that spring had been picked in the first place.
- **The computer stays the one that was chosen.**

These are proved of a race, mostly on `Race.advance` in rules/race.stet:

- **Both crabs start alike,** on equal chimneys and footings, as far from the middle as each other,
  and with nobody seated.
- **The water is steady, but for the Hiccup's surges,** which come on time, as do their warnings.
- **No water is lost.** All of it comes out of a vent or is stored as pressure, which falls whenever
  it has a way out. Two open vents share alike. A vent that's sat on gets none and its chimney
  doesn't grow, while an open one beside it gets at least the whole spring.
- **A crab sits just when its player asks,** if it's on its chimney, the race isn't won, and neither
  stored water nor a stretch keeps it from sitting down. The length of a stretch is proved of the
  crab alone, as is that shuffling does nothing while it's seated or in flight.
- **A full seabed fires whoever sat first,** and the other keeps its seat. The seabed holds the
  amount given above, and who was first never changes while both sit.
- **Rubble is never moved or removed.** A loose rock becomes rubble as it reaches the ground, within
  a centimeter of where it is, and never below the bare seabed. It adds to a footing that's near,
  and no footing shrinks.
- **A thrown crab is back on time, and has its half second.** No second blow can delay it.
- **A blow breaks nothing off a chimney that has no noodle in it.** Its jolt may still do so later.
- **The sandwich goes to the first crab that's on its chimney at or above the line,** with a tie
  settled as above. The winner never changes, and is never thrown again. The heights for the panels
  follow the chimneys until then, and never change after it.
- **A player is told to shuffle against a lean of 24 cm or more,** but never while their crab is
  seated or in flight, or once the race is won. When both sit, only the first is told to get up.

## What's only tested

**The physics.** Tests cover how a chimney grows, thickens, leans, wobbles and snaps, what a stout
ring stops, what a blow does to a crab and to a noodle, and how fast pressure falls. They check that
a seated crab gains no height as its chimney calms, that only a standing crab shuffles, and that
none jumps from place to place.

**Rubble and the springs.** Tests check that every falling rock joins the seabed, short of its edge
12 m out, where it would be pulled back in. They cover the heaps, a footing's reach, each spring's
vents and line, and the Ruins' old rubble. Each collapse in them broadens its own footing, and a
broader footing stands taller, though a worse-played or blasted attempt can still end lower.

**The balance.** Each figure is of 200 races, on seeds 0 to 199, and the wins are from either side.

- At Home, Sharp beats Fair, and Fair beats Dozy, in at least 115. Fair steering alone beats an idle
  crab in at least 120.
- Sharp steering alone beats an idle crab in at least 140 at Home, and 130 elsewhere. At every
  spring, Sharp beats its own steering without the sitting in at least 110.
- Between Sharps, at least 180 have a collapse and 100 a clobbering. The mean race takes 35 to 70
  seconds at Home, and 25 to 75 elsewhere. Their exact totals are checked too.
- Two idle crabs finish within three minutes, and each wins at least 80.

**The controls and the menus.** Tests check that keys and pads reach the right crab, in the order
that they were pressed and for as long as they're held, even if both crabs sit in one tick. They
play through the countdown, pauses, picks and restarts, and read the clock's pace, the panels and
the heckles. They check who picks, and that each race starts afresh with new weather. With emulated
touches, a tap on each button does what a click does while another finger is down, and a touch on a
pad's place does nothing in a pause.

**The layout.** In 52 windows, from 320 by 480 either way up, the race, its results and the pause
menu fit, and no button is within 16 pixels of a pad. In each of those, at each spring, the panels
are clear of the water, the plumbing and the top 40 cm of the ground. The title screen's fit is only
tried in six small windows.

**The picture.** Tests read it back from the canvas, mostly in one race for each thing. They find
the flow, the bulge, the smoke, gusts and surges, and each chimney in front of the rubble, with its
lip, cracks, studs and noodles. They find the crabs seated, fired, on their backs and at lunch, and
their advice. They also find the submarine, the worms, the confetti, each spring's name and look,
the line from the basket to both edges, and inks that are grainy and out of register. A restarted
race shows nothing of the dropped one.

**The browser.** The scripts in test/ check that the picture is the same, pixel for pixel, after
Chromium's GPU process restarts, and that each heading has a contrast of 7 to 1 in emulated dark and
light high-contrast themes. The one in slow/ resets an emulated GPU, and has to be run by hand.

## Working on it

    stet test           # the page's tests need Chromium
    stet test --scripts # also runs those in test/, which need Python 3.10 too
    stet prove

Everything but the test scripts is in site/src, and the styles are in site/style.css.

- **rules/** is a race and a match's scorecard, as plain values and functions, in centimeters. The
  four springs are its *venues*, since `Spring` is the plumbing.
- **play/** surrounds them with controls, a countdown, smoke, heckles and noises, also as plain
  values.
- **art/** draws on three plates, in pink, blue and yellow, and prints them over each other a little
  out of register. There's no black ink: the smoke and the outlines are pink over blue.
- **session.stet** has the page's state, and the files beside it have its views and its devices. Use
  button.stet's `Button` for any new button, since a plain one ignores a second finger.
- **The page's tests** are app.tests, menus.tests, touch.tests, layout.tests and those in picture/.
  What they share is in helpers/.

Of Stet's own parts it uses the starter's look, the icons and widgets/dialog. It leaves
widgets/shortcuts, which reports presses, because these keys are held. It leaves widgets/toasts,
because the heckles belong in the picture, and widgets/tooltips, because the only buttons without
words are the usual icons for pause and sound. The springs are plain buttons and not widgets/menus
or widgets/list_keys, which take the arrow keys that a player may still be holding. The match's
races are a plain list, since they're never sorted or filtered as extra/data_table's rows are.
