# Reviews

## 2027-01-09, at 6371419

I found one small bug, and no wrong verdict, lost game or panic.

### What I tried

All of it was in Chromium.

- About 3,000 random steps in the three tanks, with the player keeping the chart. Some 650 claims about
  clutches and 280 about snails were compared with a separate solver, and the ink, guesses, what-ifs,
  score and Undo with a separate model, through lifts and reloads. All agreed.
- Double clicks and a held Enter on claims, Pair them, the ending and the choice of tank.
- Two tabs, Back after another tab had played, full storage, and saves cut short or with false ink.
- Labels with markup, emoji, Hebrew, only spaces, and an input method at the length limit.
- A clutch's what-if in ten windows from 320 to 1920 pixels wide, and games of up to 404 weeks or 163
  snails.

### Bugs

1. **Escape doesn't close a what-if once a snail has been picked in the tank.**
   - Input: as a new visitor, turn on "I keep the chart", open Otto's clutch and press "All have two
     Ls". Click Aster in the tank, and press Escape.
   - Right answer: the what-if goes. README.md says that it "goes on Close or Escape", and that picking
     a snail leaves it there.
   - What it did: the what-if stayed, with its squares in place of the ink. It also stays after a click
     on the news or the score, and after a blot about a single snail. Close still works, and so does
     Escape straight after the claim or after a click on the chart.

### For the owner to decide

README.md names both of these, so they aren't bugs.

- **A clutch's claim can be a blot though it's proved of every snail that's been lifted.** In the first
  game, lift only Dill from Aster's clutch by Basil, and hatch Dill's eggs, which coil left. "All have
  an L" for Aster's clutch is then a blot, because of the five in the jar, and that costs the Clean
  chart badge. Empty the jar first, and the same claim is inked. "All have an R" is offered for every
  jar that a snail has been lifted from, and is always a blot until the jar is empty.
- **Typing a label is slow in a very long game.** With `stet run`, a letter took about
  0.25 seconds at week 115 (63 snails), and 1.5 seconds at week 315 (163 snails).
