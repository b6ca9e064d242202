# The Left-Handed Snail

A breeding puzzle in a web page. Lefty coils to the left, and can't pair with any right-coiling
neighbor. You have to breed it a mate, in a family where a shell shows the mother's genes and not
the wearer's.

    stet run --watch    # serves it at http://127.0.0.1:8080
    stet test --scripts
    stet prove

It's written in Stet, whose pages are experimental, and has been tried only in Chromium.

## How to play

1. **Pair** two snails in the tank. Each lays a clutch that the other has fathered.
2. **Separate** the clutches into jars, and label them. They hatch the next week, and the way that
   they coil tells you about their mother.
3. **Feed** a clutch two leaves, and the week after you can lift its snails into the tank.
4. Find a mother with two L genes, raise one of her young, and pair it with Lefty.

The family chart writes what's proved in ink, with the clue for it, and what's likely in pencil. To
make the deductions yourself, turn on "I keep the chart" before your first move.

There are three tanks, hints, and six discoveries, some of which come after the ending. Moves can be
taken back until the week ends, and the game is saved in the browser. Starting a tank replaces it,
so the page asks first if anything has been done.

## The page's rules

- One press of Next week ends exactly one week, whether it's single, double or a key that's held. A
  click within half a second of the last, with no move between, is part of the same press.
- A game that has been played is never replaced without the player being asked or, if it couldn't be
  read, told. The ending's Next tank is itself the question, and asks no second one.
- When the saved game can't be read, the page says so and opens the first tank. The message stays
  until it's dismissed or a move is made. The unread text is then kept in storage as "game.unread",
  and the discoveries and best weeks are untouched. A tab that has a game open when the save is
  damaged keeps that game, and says so instead.
- A forged save that keeps every rule is believed, whatever its seed.
- While the page warns that the L may have been lost, there are no hints, and a Start over button is
  beside the warning. Every move is still allowed.
- While the page lacks the odds for even one of Lefty's neighbors, or one clutch in the soil or a jar,
  there are no hints. It says that the family is too tangled, in the warning's place and with the same
  button, however the switches stand. That doesn't apply once the game is won, or while anything that's
  being kept, other than Lefty, coils left.
- Once the Hints switch has been moved, it stays as it was left, through reloads and new tanks. Until
  then it's on in the first tank and off in the others.
- A line on the chart passes clear of every snail and tag but those that it joins. It may cross other
  lines.
- A clutch's tag on the chart opens an entry, by click or keys. It gives the mother, the father, the
  week laid, the label, how it hatched, and who was lifted from it. Tab goes through the chart's tags
  and snails a row at a time.
- When a snail or a tag on the chart gets the keyboard's focus, the chart moves, at the same zoom,
  until it's wholly in the frame. It stays put if it already is. The chart zooms in only until one
  snail fills the frame, and a tag that's then too wide for the frame is centered.
- Wherever the page chooses the chart's zoom, names are at least 11 pixels high, and the snail or tag
  whose entry is open is in view, unless it's a dead end that the chart leaves out. The page chooses
  until the player zooms, and again when the chart gains or loses a generation. Show all shows
  everything.
- The chart's zoom, its position and "Show dead ends" last through a look at another page of the
  notebook, though not through a reload. What's done meanwhile moves the chart just as if it were open.
- A discovery's notice covers neither the open entry, the news nor any button. Notices go on the
  header, and take turns if the window is too narrow for them side by side.
- With any font from 16 to 24 pixels, in any window at least 320 wide, the chart's frame is at least 160
  pixels high, and all of the open entry can be reached. The page grows taller if it has to, but never
  wider than the window, and each of the header's buttons is whole. On a phone the title's row scrolls
  away, and takes the list of tanks with it if that's beside the title. In a window no taller than 12
  times the font, the whole header scrolls away, and a notice can then cover what's under it.
- On a phone, empty jars take little room. A name tag gives the same odds in a window of any width.
- A busy game can lose its odds, and be slow, before week 20. Pairing twice a week in the first game
  loses a jar's odds in week 16, and in week 19 each letter of a label can take over half a second.

## When the player keeps the chart

"I keep the chart" is off for a new visitor, and can be turned on only while nothing has been done in
the game. Once something has, turning it off asks first, and is final for that game, even for Undo.
Until then it moves freely, and moving it isn't playing. A new tank starts with it as it stood. While
it's on:

- Every snail starts as "? ?". The page gives no odds, no hints and no gene that the player hasn't
  inked, and the news doesn't say what a hatching proves. The Hints switch keeps its setting, and
  can't be moved. The warning that the L may be lost stays, and so do the word of a tangle and the
  first week's statement of the puzzle.
- Any snail can be claimed to have an R, an L or two Ls. A claim that the observed clutches prove is
  inked, with its clue. The clue may say more, but only the claim is inked.
- Any other claim is a blot, even if it's true. The notebook turns to the chart, and shows a what-if:
  two genes for every snail, dead ends included, that fit every hatching and make the claim false. It
  goes on Close or Escape, when anything is done to the game in any tab, or on a reload. Picking a snail
  or opening an entry leaves it there. Escape works wherever the focus is, but if a dialog is open, it
  closes only that. Repeating a refused claim brings its what-if back into view.
- The same refused claim about the same snail is one blot a week. A snail that takes the name of one
  that was undone is another snail, unless both are strangers or both are from one clutch.
- Once a snail has been lifted from a clutch, its entry can claim that all have an R, an L or two Ls.
  "All" is those that were lifted, released or not, and any that are still in the jar. The claim is
  inked only if it's proved of them all, and only the parents' genes can prove it of those in the jar.
  Hatchlings that went to the garden unlifted don't count, since they can never be on the chart.
- A clutch's ink goes on each of its snails, and on each that's lifted later, as part of that lift.
  It's one step to undo, even if each snail had that ink already, and adds nothing of its own to the
  score.
- A refused claim about a clutch is one blot a week, apart from any about its snails. The what-if is
  about the oldest snail of which it isn't proved, which the chart brings into view with the clutch's
  tag, or else about one that's still in the jar.
- A guess of RR, RL or LL can be penciled for any snail, and is never checked against the clutches.
  One that the snail's own ink contradicts can't be chosen, and is erased when that ink arrives.
- Inking and penciling are moves, which Undo takes back. Nothing takes back a blot, and it counts as
  having played. All of these are saved with the game, and so is the switch.
- The score counts the inked genes, out of those that the page would ink, and the blots. A tank earns
  a lasting Clean chart badge if everything is inked, with no blot, at the moment when it's won.
- "A hidden carrier" is discovered only by inking an R and an L on one snail.

## The rules of the game, and what's proved

These are proved for every game that can be played. Here a move is one in the tank or the jars, or the
end of a week. The clutches *prove* something when it's true of every way to give out genes that obeys
inheritance and fits the hatchings.

- **A snail's coil follows its mother's gene pair.** It's left exactly when she has two L genes.
- **Its own genes come from both parents,** one from each, and each by that parent's own toss. A
  lifted snail's parents are those of the jar that it was lifted from. Each new snail, lifted or
  found, has its own draw from the game's seed, so making a move again gives the same genes.
- **Only snails that coil the same way mate.** Two such snails in the tank always will, if neither
  has paired this week and the soil is clear. That gives two clutches, with the parents swapped.
- **Only observed clutches count.** When a week ends, the eggs in the jars hatch. Eggs in the soil or
  the garden don't, and nothing hatches during the week.
- **No chart ever has a gene in ink that the real snail lacks,** whoever keeps it.
- **The page finds every gene that the clutches prove, and no other.** Copying just those onto the
  chart that it keeps is only tested.
- A clue for two Ls is the snail's own left-coiled clutch, or two LL parents. A clue for one L is an LL
  parent or child. A clue for an R is a right-coiled clutch, but that it's the snail's own or a
  descendant's is only tested.
- **On the player's chart, a claim is inked exactly when the clutches prove it.** Nothing else is inked
  with it, and it stays proved for the rest of the game. Guesses, blots and moves leave the ink alone,
  except that a lifted snail comes with its clutch's ink.
- **A claim about a clutch is inked exactly when it's proved of all its snails.** That's each one that
  was lifted and, while the clutch is in its jar, any egg that its parents could give. The ink goes on
  every snail that's lifted from it, before or after, and on no other.
- New ink erases just the guesses that it contradicts, and no guess ever contradicts its snail's ink.
- **A refused claim inks nothing, and is one blot.** Repeating it in the same week adds no more.
- **Every refused claim has a what-if,** which obeys inheritance, fits every hatching and makes the
  claim false. For a clutch, it's false of a snail that was lifted, or of one that could be in the jar.
- **Keeping the chart doesn't change the game.** A move leaves the same snails and hatchings, whoever
  keeps it. Claims, guesses and the switch change nothing but the chart, and no verdict depends on a
  hidden gene.
- No move changes a snail's genes, shell or parents, or a clutch's parents, or its coil once it has
  hatched.
- Lefty coils left, and never leaves the tank. Each tank starts with no other left-coiled snail, and
  with a neighbor that has an L. The game is won exactly when Lefty has paired.
- There are three leaves and one stranger a week, and hatchlings grow up when a week ends after their
  second leaf. Two clutches never share a jar, and a label stays with its clutch. A snail keeps its
  spot until it's released.
- A move is made exactly when the tank's rules allow it (they're listed in rules/care.stet), and one
  that's refused changes nothing. No move crashes, short of ending the four billionth week.
- A hint's move is never one that would be refused. If Lefty could pair this moment, that's the
  move. It says to wait only if something was found to wait for, such as eggs in a jar or new
  lettuce. Finding that is only tested.
- **A family counts as too tangled exactly when a neighbor or a kept clutch has no odds,** unless the game
  is won or one of them coils left. It's never said to have lost its L while any of those odds are
  missing. That the note then says so, and gives no hint, is only tested.

The proofs stop at site/src/rules. They don't say what the page draws, or that a button makes the move
that it names. They say which draw each gene comes from, but not that the draws are fair, or that the
draws for a new tank ever come to an end. The compiler also checks that the page only asks for a draw
of genes in a move or a new game.

These are checked as the page runs.

- Undo, a new tank, a claim, a guess and the chart's switch only change the saved game if it's the one
  that this tab was showing.
- A saved game is checked as it's read, and the first tank opens instead if it fails. It has to keep
  the rules of inheritance and mating, with two matching clutches for each pairing. Lefty has to be
  in the tank and coil left, and each clutch's care has to fit its hatching. The player's ink has to
  be proved, a clutch's has to be on each of its snails, and the guesses have to fit the ink. A
  forgery that keeps all of those is believed, even if its seed would have given other genes, or its
  blots have been rubbed out.

These are only tested.

- The odds are exact. They're compared with a list of all the genes that a small family could have,
  and checked in very deep and very broad families.
- The dice are fair. Real genes are counted over hundreds of games, in lifted snails, in strangers
  and in each new tank, and compared with the odds.
- The hints, the news, the colors and the page's words don't give away a hidden gene. Games with the
  same records and different genes are compared.
- Undo takes back one move, one claim, one guess, one spell of typing or one change of color, and never
  a blot. It can't go back past the end of a week or the chart's switch, or over another tab's move.
  With the rule that nothing hatches during the week, that's what keeps it from being used to peek.
- When the chart's switch can be moved, that the page then gives no odds and no gene that isn't
  inked, which clutches' entries offer claims, and the score and the badge.
- No game that has been played is replaced unless the player agrees, whichever tab played it, or is
  told that it couldn't be read.
- The rest of the page's rules, above. Next week is pressed by mouse, finger and keys. The chart's
  lines are followed as they're drawn, and its frame, the notices and the tags are measured in
  windows of several sizes. The chart's height, the entry and the header are measured with fonts of 16,
  20 and 24 pixels.
- Once something that's being kept coils left, the hints win as soon as anyone could. Before that,
  they're only a fair guess. In busy games, none releases a snail that a hint brought in that week.
- The rest of each tank's story, and the wording of the clues.
- The hints' words, the discoveries, saving, and all that the page draws. Page tests read those back, some
  in games that were played at random, and one opens a game that the first release saved.

## What I decided

- R is dominant. A snail from the garden coils right, its parents are unknown, and one in six of its
  genes is an L. The odds rest on that figure, and the ink doesn't.
- Two R genes are never inked, since no clutch can tell them from an R that hides an L.
- A clutch counts as observed only if it hatches in a jar.
- The dice are fair, so a game can run long, and the L can be lost altogether. The page says when
  that's likely. Playing as the hints would, even past that warning, won the three tanks in a median
  of 5, 8 and 8 weeks over 200 seeds each. But 32 of the third tank's games went past week 25, and 6
  of those past week 80.
- A what-if gives LL to the snails that must have it, and RL to the rest but the one that's claimed
  about. It's the plainest example to check, and not the likeliest.
- A claim about a clutch can be a blot though it's proved of everyone lifted so far, since the next
  one out of the jar might break it. The entry says who "all" covers. So "All have an R" is inked only
  once the jar is empty, as no clutch can prove that a parent has two.
- Everyone's first game has the same seed. Later ones are random.
- If a family gets too inbred for its odds to be worked out quickly, the page says so and gives none.

## The code

site/src/rules has no vars or views. Start with genes, records, family and marks, and then game. The
hidden genes are private to family.stet, so the chart, the odds and the hints work from the records.
So do own_chart.stet, which has the player's ink, guesses and blots, and clutch_claims.stet, which
says what's proved of a whole clutch. care.stet is never run, and has the rules that the claims hold
each move to. layout.stet places things on the chart, and viewport.stet works out what its frame shows.
keeper.stet and trophies.stet have the page's state, and views/ draws it. The chart measures its
frame, so the page's tests need Chromium. They can't set its font size, so test/fitting.mjs drives it
from node for that.

The page uses Stet's look, icons, dialog, tabs, toasts, tooltips, extra/zoomable and extra/undo. The
chart isn't an extra/tree_view, since a snail has two parents, and there's no table for
extra/data_table or list to reorder for extra/sortable. Escape doesn't use widgets/shortcuts, since a
tooltip would take the key first.
