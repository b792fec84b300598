# Reviews

## 2027-01-08, at 323cd2d

Three bugs, all in the controls. None was found in the rules of a race or a match.

**What I tried.** I drove the built page in Chromium, by keys, mouse and emulated touch, but not on
a real touch screen. That covered a five-race match, restarts at three springs, a resize in a pause,
double clicks, a held Enter, a damaged sound setting, and the pause menu in twelve windows from 320
by 480 to 1920 by 1080. I also ran the rules through 3,040 races at all four springs, between idle,
one-key, random and computer players. Every race ended, in at most 200 seconds. No water was lost,
no crab was away for over two seconds, and no rock got beyond 6.8 m of the seabed's 12.

### Bugs, worst first

**1. On a touch screen, no button but a pad works while another finger is down.**

- Input: in a touch window of 844 by 390, tap "Two players". After the countdown, keep one finger on
  pink's sit pad, and tap Pause with another.
- Right answer: the race pauses, and pink's pad stays held. README.md says that the game is for two
  at one touch screen, that the pads do the same as the keys, and that a key stays held through a
  pause. The restart ticket's case 6 holds sit through a pause and a restart.
- What it did: it ignored three taps on Pause, and the race ran on until blue's chimney snapped. So
  neither player can pause while the other is playing, and case 6 can't be done by touch. It's the
  same for a lone player at 390 by 844, with a thumb on a shuffle pad. With a finger resting on the
  screen, taps on Sound, "Carry on" and a spring, in the result or in a restart, are ignored too.

**2. On a small phone on its side, working blue's pads as the game pauses quits the match.**

- Input: in a touch window of 480 by 320, play for two until pink has a lunch. In the second race,
  tap Pause, and 0.15 seconds later tap where blue's sit pad is, as a player who's still racing
  would.
- Right answer: the match is kept. Blue meant to sit, and nobody chose to give the match up.
- What it did: it went to the title screen without asking, and the score was lost. "Quit" opens
  right over blue's left and sit pads, and at 568 by 320 over its left pad. "Carry on" opens over
  pink's.
- It needs no new tap, either. Hold a finger on blue's sit pad, press Escape, wait a second and a
  half, and lift the finger: that quit too. Doing so on pink's sit pad ended the pause. A real phone
  may treat so long a touch differently.

**3. A key that's held as a match begins is ignored.**

- Input: at the end of a match, hold S, press Enter on "New match", and go on holding S. Or on the
  title screen, hold S and then ↓, and click "Two players".
- Right answer: pink sits as the countdown ends. README.md says "Hold to sit", and that keys reach
  their crab "for as long as they're held". The same S does count when it's held through the pick of
  the next spring.
- What it did: pink stayed "Rising", with its pad unlit. In the second case only ↓ counted, since a
  keyboard repeats just the last key, so blue sat alone and pink got the full blast.

### For the owner to decide

- **Should a tap outside the pause menu carry on with the race?** It does, even from the choice of
  springs, and README.md doesn't say so. In most windows the pads are outside the menu, so a tap on
  a pad ends the other player's pause at once. The ticket's case 5, done on the pads, resumes the
  race.
- **Should the winner of a race be able to undo the loser's pick?** "Restart race" offers every
  spring that the loser had, and doesn't say whose choice it is.
- **Should Dozy lose to one held key?** At Home, a player who only holds A beat it in 30 races of
  40, and one who touched nothing in 19. At the Ruins, holding A beat even Sharp in 18 of 40.

## 2027-01-08, a second review, at 0c9bf43

Two more bugs, both in what's shown. Again none was found in the rules. The code is as it was for
the review above, so that review's three bugs still stand.

**What I tried.** I looked where the first review didn't, in the built page in headless Chromium: a
graphics reset, dark and high-contrast themes, blocked or full storage, no audio, when notes are
played, other keyboard layouts, the focus, and pads let go in a pause. The layouts, themes and touch
were emulated. I also tried the title screen and a race on small phones, windows from 1 by 1 to 5120
by 1440, 150 resizes in a row, and 16 minutes of the demo, and saw no error or runaway memory. In
5,000 races on seeds that the tests don't use, the margins of good play that I tried from README.md
all held. In 800 more, cracks showed before all but six of 4,402 snaps, and those six came while the
crab was already in flight.

### Bugs, worst first

**1. After the browser resets its graphics, the race is drawn upside down, without pink.**

- Input: in a window of 700 by 400, click "Two players", and pause after the countdown. Restart
  Chromium's GPU process, which I did by the DevTools command `Browser.crashGpuProcess`. Wait five
  seconds, and click "Carry on". A player would meet this when a graphics driver resets, or when a
  phone takes back a background tab's graphics memory. I couldn't try either of those here.
- Right answer: the picture comes back as it was. The browser restored every canvas, and said so
  with `contextrestored`. The page and the match were still alive.
- What it did: it drew the scene upside down and twice the size, from the top left corner. Blue hung
  from the top edge, and pink, the dashed line and the sandwich were out of sight. The race ran on,
  and its lunch counted. With accelerated canvases, on an emulated GPU, it drew only bare water.
- The picture stayed upside down through "Restart race" at the same spring, and through "Quit" and a
  new match. Resizing the window mended it, and so did a race at another spring.

**2. In a dark high-contrast theme, the menus' headings are invisible, even the one naming the
winner.**

- Input: emulate `forced-colors: active` with `prefers-color-scheme: dark`, as Windows' dark
  contrast themes set them. Play a match for two, and hold S in each race, so that blue wins.
- Right answer: the results read "Blue gets lunch!", and then "Blue wins the match!", as they do in
  the usual colors.
- What it did: each had a blank black strip for its heading, so the match ended on "3 to 0" and the
  list of races. "Paused" and "How to get lunch" were blank too, and so was the game's title in an
  upright window of 390 by 700. Ordinary dark mode is fine.

### For the owner to decide

- **Should pink's keys be labeled for the player's keyboard?** They go by their place, but the pads,
  the instructions and README.md always say A, S and D. On a French keyboard the A key does nothing,
  and Q shuffles left. On Dvorak the S key does nothing.
- **Should the panels cover the crabs on a phone on its side?** At Home, at 667 by 320, they hide
  half of a crab that's seated at the start, both chimneys' feet, and all of a tumbled crab but its
  stars. At 480 by 320 they hide both pipes. Only the Ruins keeps its picture clear of the panels.
- **Should Sharp be harder than Fair at the Hiccup?** It beat Fair there in 210 races of 400, half
  on each side, which is no better than chance. At Home it won 285. The restart ticket accepts a
  narrow gap at the Hiccup between Fair and Dozy, but doesn't mention this one.
