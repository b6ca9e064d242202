# Reviews

## 2027-01-09, at 6371419

I found one small bug, and no wrong verdict, lost game or panic.

### What I tried

All of it was in Chromium.

- About 3,000 random steps in the three tanks, with the player keeping the chart. Some 650 claims about
  clutches and 280 about snails were compared with a separate solver, and the ink, guesses, what-ifs,
  score and Undo with a separate model, through lifts and reloads. All agreed.
- Double clicks and a held Enter on claims, Pair them, the ending and the choice of tank.
- Two tabs, Back after another tab had played, full storage, and saves cut short or with false ink.
- Labels with markup, emoji, Hebrew, only spaces, and an input method at the length limit.
- A clutch's what-if in ten windows from 320 to 1920 pixels wide, and games of up to 404 weeks or 163
  snails.

### Bugs

1. **Escape doesn't close a what-if once a snail has been picked in the tank.**
   - Input: as a new visitor, turn on "I keep the chart", open Otto's clutch and press "All have two
     Ls". Click Aster in the tank, and press Escape.
   - Right answer: the what-if goes. README.md says that it "goes on Close or Escape", and that picking
     a snail leaves it there.
   - What it did: the what-if stayed, with its squares in place of the ink. It also stays after a click
     on the news or the score, and after a blot about a single snail. Close still works, and so does
     Escape straight after the claim or after a click on the chart.

### For the owner to decide

README.md names both of these, so they aren't bugs.

- **A clutch's claim can be a blot though it's proved of every snail that's been lifted.** In the first
  game, lift only Dill from Aster's clutch by Basil, and hatch Dill's eggs, which coil left. "All have
  an L" for Aster's clutch is then a blot, because of the five in the jar, and that costs the Clean
  chart badge. Empty the jar first, and the same claim is inked. "All have an R" is offered for every
  jar that a snail has been lifted from, and is always a blot until the jar is empty.
- **Typing a label is slow in a very long game.** With `stet run`, a letter took about
  0.25 seconds at week 115 (63 snails), and 1.5 seconds at week 315 (163 snails).

## 2027-01-09, second review, at b085aff

The first review was mostly about the player's chart, so this one is about the page's chart, the odds
and the hints. I found two bugs and two slight ones, and no wrong gene, wrong odds, lost game or panic.
The code is as it was, so the Escape bug above is still open.

### What I tried

The page was made by `stet build`, and opened in Chromium.

- About 5,400 steps, at random or as the hints said, in 26 games and windows from 320 to 1920 pixels
  wide. The ink and every percentage on the tags, jars, forecast and entries agreed with a separate
  solver that uses exact fractions. In some 460 looks at the chart, no line touched a wrong snail or
  tag, names were large enough, and the open entry's snail was in view.
- By `stet eval`, 240 games played by the hints, and some 250 by a keeper who pairs twice a week.
- Double taps where "Leave it" or "Next tank" appears under the finger, a held Shift+Enter on Next
  week, blocked storage, cleared site data, dark mode, high contrast and larger fonts.

### Bugs

1. **In a tangled family the hints go in circles, and the warning that the L may be lost never comes.**
   - Input: as a new visitor, do this each week until week 20. Nothing hatches left.
     - Go through the jars, oldest clutch first. If it's grown, lift two out and empty the jar,
       releasing Lefty's oldest neighbor whenever the tank is full. If not, feed it all that you can.
     - Number Lefty's neighbors from the oldest. Pair the 1st with the 3rd, and then the 4th with the
       6th, if there is one. Each time, move the older one's eggs to a jar if one is free, and put the
       other eggs outside.
   - Right answer: README.md says that a tangled family loses its odds, but also that the page says when
     the L is likely to have been lost, and that the hints are a fair guess. In week 20, the best chance
     that anything kept passes on an L is 15%. That's worse than a stranger's, and the page warns below
     22%. So it should warn, or at least not advise moves that undo each other.
   - What it did: there was no warning and no Start over, nor in five more weeks of the same play. In
     week 20 the hints say to release Basil 2, lift Clover 2, release Clover 2, lift Dill 2, release
     Dill 2, and so on through the jar. Then they say to find a stranger, and next week to release it.
     By the end of week 23 they had brought in 28 snails, and released all but one of those unpaired.
     Nothing beside the hint says that it has no odds to go by.
2. **With a large font on a phone, the family chart shrinks to nothing.**
   - Input: set Chromium's font size to 24 pixels ("Very large"), in a touch window of 390 by 844. As a
     new visitor, turn on "I keep the chart", pick Aster and press "Has two Ls".
   - Right answer: the what-if is shown on the chart. README.md says that the snail whose entry is open
     is in view.
   - What it did: the chart was 0 pixels high, so the blot was given with no squares to see. It's the
     same at 320 by 568 with a 20 pixel font. With the page keeping the chart, at 360 by 740 and 24
     pixels, it goes too: hatch both of Aster and Basil's clutches, and pick Aster. At the usual 16
     pixels all of these are fine.
3. **A look at another page of the notebook throws away the player's zoom.**
   - Input: start "Four grandparents", press Zoom in, and tick "Show dead ends". Open "How it works",
     and go back to "Family chart".
   - Right answer: the chart is as it was left. README.md says that the page chooses the zoom "until the
     player zooms, and again when the chart gains or loses a generation".
   - What it did: names went from 22 pixels back to 11, and "Show dead ends" was off.
4. **Next week runs off the edge of a small phone.**
   - Input: open the page in a touch window of 320 by 568, with the usual font.
   - Right answer: the page fits the window, as it does at 360.
   - What it did: the button's right edge was cut off by 9 pixels, and by 19 in week 20, and the page
     was that much wider than the window. The button still works.

### For the owner to decide

- **A family can be tangled, and slow, much sooner than README.md suggests.** It speaks of 160 rounds.
  In the game of bug 1, each lift, pairing or letter of a label took about half a second in weeks 17 to
  19, with 44 to 50 snails. A keeper who paired at random twice a week, and threw out left clutches,
  had lost every tag's odds by week 36 in 52 of 120 games, the soonest in week 19. Even a stranger that
  has just been found then reads "The family is too tangled to say", though it has no family.
- **Damaged trophies go without a word.** With the saved "trophies" cut short, the discoveries went from
  3 of 6 to none, with no message such as a damaged game gets. The next discovery saved over the best
  weeks too, though the old text was kept as "trophies.unread".
- **Shift+Tab can put the focus under the header.** At 900 by 600 and at 390 by 664, jar 4's Feed and
  Empty buttons were wholly hidden while they had the focus.
