# The Left-Handed Snail

This is a breeding puzzle in a web page, about a trait that always shows a generation late. Lefty
coils to the left, and can't pair with any right-coiling neighbor. You have to breed it a mate, in a
family where a shell shows the mother's genes and not the wearer's.

You pair snails, hatch their clutches in jars, and raise the young. The family chart writes what the
hatchings prove in ink, with the clue for it, and what's likely in pencil. To make the deductions
yourself, turn on "I keep the chart" before your first move. There are three tanks, hints, and six
discoveries, some of which come after the ending.

## Run it, and win the first game

You need Stet and node 22.15 or later. Stet's pages are experimental, and this one has been tried
only in Chromium. Run this in the project's folder, and open http://127.0.0.1:8080.

    stet run

Everyone's first game is the same, so these presses win it for a new visitor.

1. Press Aster, Basil and **Pair them**. Press **Move to a jar** for Aster's eggs and then for
   Basil's, and press **Next week**. Both clutches hatch right.
2. Press **Feed** twice under jar 1, and then **Next week**.
3. Press **Lift one out** twice under jar 1, which brings Dill and Elm. Press Dill, Elm and **Pair
   them**. Press **Move to a jar** for Dill's eggs and then for Elm's, and press **Next week**.
   Dill's hatch left, so Dill has two L genes.
4. Press **Feed** twice under jar 3, and then **Next week**.
5. Press **Lift one out** under jar 3, which brings Fern. Press Lefty, Fern and **Pair them**. Lefty
   has a mate in week 5.

## What's proved, and what's only tested

    stet prove
    stet test --scripts

The tests need Chromium, and as root they need STET_NO_BROWSER_SANDBOX=1 too.

It's proved for every game that a shell follows its mother's genes, that a snail has a gene from
each parent, and that only snails that coil the same way mate. It's proved that no chart has a gene
in ink that the real snail lacks, and that a player's claim is inked exactly when the observed
clutches prove it. The rules below mark all that's proved.

The proofs stop at site/src/rules. What the page draws and says, that a button makes the move that
it names, saving and Undo are only tested. So are the odds, which are compared with a list of all
the genes that a small family could have, and the fairness of the dice, which is counted over
hundreds of games. Nothing proves that the draws for a new tank come to an end.

## The rules

What isn't marked as proved, or said to be checked, is only tested. A *move* is one in the tank or
the jars, or the end of a week. The clutches *prove* something when it's true of every way to give
out genes that obeys inheritance and fits the hatchings.

### Genes

- R is dominant, so a snail coils left exactly when its mother has two L genes. *Proved.*
- A snail has one gene from each parent, by that parent's own toss, and its parents are those of the
  jar that it was lifted from. Each new snail has its own draw from the game's seed, so making a
  move again gives the same genes. *Proved.* The compiler checks that only a move or a new game
  draws.
- A snail from the garden coils right, its parents are unknown, and one in six of its genes is an L.
  The odds rest on that figure, and the ink doesn't.
- No move changes a snail's genes, shell or parents, or a clutch's parents, or its coil once it has
  hatched. *Proved.*
- The hints, the news, the colors and the page's words never give away a hidden gene.
- Everyone's first game has the same seed, and later ones are random. The dice are fair, so a game
  can run long, and the L can be lost. The hints win the three tanks in a median of 5, 8 and 8
  weeks, but a few games pass week 80.

### The tank and the jars

- Lefty coils left, and never leaves the tank. Each tank starts with no other left-coiled snail, and
  with a neighbor that has an L. The game is won exactly when Lefty has paired. *Proved,* though the
  rest of each tank's story is only tested.
- Only snails that coil the same way mate. Two such snails in the tank always will, if neither has
  paired this week and the soil is clear. That gives two clutches, with the parents swapped.
  *Proved.*
- Only a clutch that hatches in a jar is observed. Eggs in the jars hatch when a week ends, and eggs
  in the soil or the garden don't. Nothing hatches during the week. *Proved.*
- There are three leaves and one stranger a week, and hatchlings grow up when a week ends after
  their second leaf. Two clutches never share a jar, and a label stays with its clutch. A snail
  keeps its spot until it's released. *Proved.*
- A move is made exactly when rules/care.stet allows it, and one that's refused changes nothing. No
  move crashes, short of ending the four billionth week. *Proved.*
- One press of Next week ends exactly one week, whether it's single, double or a key that's held. A
  click within half a second of the last, with no move between, is part of the same press.

### Ink and odds

- No chart ever has a gene in ink that the real snail lacks, whoever keeps it. *Proved.*
- The page finds every gene that the clutches prove, and no other. No clutch can tell two Rs from an
  R that hides an L, so those are never inked. *Proved,* though copying the genes onto the page's
  chart is only tested.
- A clue for two Ls is the snail's own left-coiled clutch, or two LL parents. A clue for one L is an
  LL parent or child, and one for an R is a right-coiled clutch. *Proved,* though the wording, and
  that the last is the snail's own clutch or a descendant's, are only tested.
- The odds are exact. Where a family is too inbred for them to be worked out quickly, the page says
  so and gives none.

### Hints and warnings

- A hint's move is never one that would be refused. If Lefty could pair this moment, that's the
  move. It says to wait only if something was found to wait for, such as eggs in a jar or new
  lettuce. *Proved,* though finding that is only tested.
- Once something that's being kept coils left, the hints win as soon as anyone could. Before that,
  they're a fair guess. In busy games, none releases a snail that a hint brought in that week.
- Until the Hints switch is moved, it's on in the first tank and off in the others. After that it
  stays as it was left, through reloads and new tanks.
- The page warns when the L is likely to have been lost. While it does there are no hints, and a
  Start over button is beside the warning. Every move is still allowed.
- A family is too tangled exactly when one of Lefty's neighbors, or a clutch in the soil or a jar,
  has no odds, unless the game is won or one of them coils left. It's never said to have lost its L
  while any of those odds are missing. *Proved.* The page then gives no hints, and says why in the
  warning's place, with the same button, however the switches stand.

### When the player keeps the chart

- "I keep the chart" is off for a new visitor. It moves freely until something is done in the game,
  and moving it isn't playing. After that it can't be turned on, and turning it off asks first and
  is final for that game. A new tank starts with it as it stood.
- Keeping the chart doesn't change the game. A move leaves the same snails and hatchings, whoever
  keeps it. Claims, guesses and the switch change nothing but the chart, and no verdict depends on a
  hidden gene. *Proved.*
- Every snail starts as "? ?". The page gives no odds, no hints and no gene that the player hasn't
  inked, and the news doesn't say what a hatching proves. The Hints switch keeps its setting, and
  can't be moved. Both warnings stay, and so does the first week's statement of the puzzle.
- Any snail can be claimed to have an R, an L or two Ls. Once one has been lifted from a clutch, the
  clutch's entry can claim the same of them all, and says who that covers. It's those that were
  lifted, released or not, and any that are still in the jar. Hatchlings that went to the garden
  unlifted don't count.
- A claim is inked exactly when the clutches prove it of all that it covers, and it stays proved.
  While a clutch is in its jar, that includes any egg that its parents could give. So its claim can
  be refused though it's proved of everyone lifted so far, and "All have an R" always is. *Proved.*
- Only the claim is inked, though the clue that comes with it may say more. A clutch's ink goes on
  each snail that's lifted from it, before or after, as part of that lift, and on no other. Guesses,
  blots and moves otherwise leave the ink alone. *Proved.*
- Any other claim inks nothing and is a blot, even if it's true. The same claim about the same snail
  or clutch is one blot a week, and a clutch's is apart from any about its snails. *Proved.* A snail
  that takes the name of one that was undone is another snail, unless both are strangers or both are
  from one clutch.
- Every refused claim has a what-if, which gives every snail two genes that obey inheritance, fit
  every hatching and make the claim false. For a clutch, it's false of a snail that was lifted, or
  of one that could be in the jar. *Proved.*
- A what-if is the plainest example, and not the likeliest. It gives LL to the snails that must have
  it, and RL to the rest but the one that's claimed about. A clutch's is about the oldest snail of
  which the claim isn't proved, or else about one that's still in the jar.
- The notebook turns to the chart for a what-if, shows the dead ends, and brings its snail into
  view, with the clutch's tag if the claim was a clutch's. Repeating a refused claim brings its
  what-if back into view.
- A what-if goes on Close or Escape, when anything is done to the game in any tab, or on a reload.
  Picking a snail or opening an entry leaves it there. Escape works wherever the focus is, but if a
  dialog is open, it closes only that.
- A guess of RR, RL or LL can be penciled for any snail, and is never checked against the clutches.
  One that the snail's own ink contradicts can't be chosen, and new ink erases just the guesses that
  it contradicts. *Proved,* though which buttons can be pressed is only tested.
- The score counts the inked genes, out of those that the page would ink, and the blots. A clutch's
  ink adds nothing of its own. A tank earns a lasting Clean chart badge if everything is inked, with
  no blot, at the moment when it's won.
- "A hidden carrier" is discovered only by inking an R and an L on one snail.

### Undo and saving

- Undo takes back one move, new ink, guess, spell of typing or change of color, and never a blot. A
  clutch's ink is one step, even if each snail had it already. Undo can't go back past the end of a
  week, so it can't be used to peek at a hatching. Nor can it go back past the chart's switch, or
  over another tab's move.
- The game is saved in the browser, with its ink, guesses, blots and chart's switch. Games that
  earlier releases saved still open.
- A game that has been played, in whichever tab, is never replaced without the player being asked
  or, if it couldn't be read, told. Ink, a guess and a blot all count as playing. The ending's Next
  tank is itself the question, and asks no second one.
- Undo, a new tank, a claim, a guess and the chart's switch only change the saved game if it's the
  one that this tab was showing. That's checked each time, as the page runs.
- A saved game is checked each time that it's read. It has to keep the rules of inheritance and
  mating, with two matching clutches for each pairing. Lefty has to be in the tank and coil left,
  and each clutch's care has to fit its hatching. The player's ink has to be proved, a clutch's has
  to be on each of its snails, and the guesses have to fit the ink. A forgery that keeps all of
  those is believed, even if its seed would have given other genes, or its blots have been rubbed
  out.
- When the saved game can't be read, the page says so and opens the first tank. The message stays
  until it's dismissed or a move is made. The unread text is then kept in storage as "game.unread",
  and the discoveries and best weeks are untouched. A tab that has a game open when the save is
  damaged keeps that game, and says so instead.

### The chart and the window

- A line on the chart passes clear of every snail and tag but those that it joins. It may cross
  other lines.
- A clutch's tag opens an entry, by click or keys. It gives the mother, the father, the week laid,
  the label, how it hatched, and who was lifted from it. Tab goes through the tags and snails a row
  at a time.
- When a snail or a tag gets the keyboard's focus, the chart moves, at the same zoom, until it's
  wholly in the frame, and stays put if it already is. The chart zooms in only until one snail fills
  the frame, and a tag that's then too wide is centered.
- The page chooses the zoom until the player does, and again when the chart gains or loses a
  generation. Names are then at least 11 pixels high, and the open entry's snail or tag is in view,
  unless it's a dead end that the chart leaves out. Show all shows everything.
- The zoom, the position and "Show dead ends" last through a look at another page of the notebook,
  though not through a reload. What's done meanwhile moves the chart just as if it were open.
- With any font from 16 to 24 pixels, in any window at least 320 wide, the chart's frame is at least
  160 pixels high, all of the open entry can be reached, and each of the header's buttons is whole.
  The page grows taller if it has to, but never wider than the window.
- On a phone, empty jars take little room, and the title's row scrolls away, with the list of tanks
  if that's beside the title. A name tag gives the same odds in a window of any width.
- Discoveries' notices go on the header, and take turns if the window is too narrow for them side by
  side. They cover neither the open entry, the news nor any button. But in a window no taller than
  12 times the font, the whole header scrolls away, and a notice can then cover what's under it.

## Known limits

- Typing a label is slow in a long game. Pairing twice a week in the first game loses a jar's odds
  in week 16, and in week 19 each letter can take over half a second.
- If the saved discoveries and best weeks are damaged, they go without a word.
- Shift+Tab can put the focus on a button that's hidden under the header.
- Name tags crowd each other on a phone with a large font.

## The code

The program is in site/src.

- **rules/** has no vars or views. Start with genes, records, family and marks, and then game, whose
  parts are moves and charting. The hidden genes are private to family.stet, so the chart, the odds
  and the hints work from the records. care.stet and chart_changes.stet are never run. Like the
  tests' slow models, they're written apart from the code that they check.
- **state/** has what the page keeps. Start with keeper.stet, which makes the player's moves.
- **views/** draws it, in sentences from words.stet and narration.stet.
- **page_tests/** has the tests that span several views, and the rest are beside their code. Their
  shared helpers are in **support/**. They can't set the browser's font size, so test/fitting.mjs,
  at the project's top, drives Chromium from node for that.

The page uses Stet's look, icons, dialog, tabs, toasts, tooltips, extra/zoomable and extra/undo. The
chart isn't an extra/tree_view, since a snail has two parents, and there's no table for
extra/data_table or list to reorder for extra/sortable. Escape doesn't use widgets/shortcuts, since
a tooltip would take the key first.
