# The Left-Handed Snail

A breeding puzzle in a web page. Lefty coils to the left, and can't pair with any right-coiling
neighbor. You have to breed it a mate, in a family where a shell shows the mother's genes and not
the wearer's.

    stet run --watch    # serves it at http://127.0.0.1:8080
    stet test
    stet prove

It's written in Stet, whose pages are experimental, and has been tried only in Chromium.

## How to play

1. **Pair** two snails in the tank. Each lays a clutch that the other has fathered.
2. **Separate** the clutches into jars, and label them. They hatch the next week, and the way that
   they coil tells you about their mother.
3. **Feed** a clutch two leaves, and the week after you can lift its snails into the tank.
4. Find a mother with two L genes, raise one of her young, and pair it with Lefty.

The family chart writes what's proved in ink, with the clue for it, and what's likely in pencil.
There are three tanks, hints, and six discoveries, some of which come after the ending. Moves can be
taken back until the week ends, and the game is saved in the browser.

## The rules, and what's proved

These are proved for every game that can be played.

- **A snail's coil follows its mother's gene pair.** It's left exactly when she has two L genes.
- **Its own genes come from both parents,** one from each.
- **Only snails that coil the same way mate.** Two such snails in the tank always will, if neither
  has paired this week and the soil is clear. That gives two clutches, with the parents swapped.
- **The chart marks a gene only when the clutches prove it.** A mark is true of every way to give out
  genes that fits the recorded hatchings, and so of the real snails. The mother of a left-coiled
  clutch is always marked.
- Two clutches never share a jar, and Lefty never leaves the tank.
- A move that's refused changes nothing. No clutch hatches until the week ends, so Undo can't be used
  to peek at one.

A hint is never a move that would be refused, which is checked on every call. A saved game is checked
against the rules of inheritance as it's read, and the first tank opens instead if it breaks one.

These are only tested.

- The chart marks *everything* that the clutches prove, and the odds are exact. Both are compared
  with a list of all the genes that a small family could have.
- Each gene is passed on half of the time, and each tank begins as its story says.
- The clue that's given for a mark, the hints, the discoveries, feeding, Undo, and all that the page
  draws. Page tests read those back.

## What I decided

- R is dominant. A snail from the garden coils right, its parents are unknown, and one in six of its
  genes is an L. The odds rest on that figure, and the ink doesn't.
- Two R genes are never inked, since no clutch can tell them from an R that hides an L.
- A clutch counts as observed only if it hatches in a jar.
- The dice are fair, so a game can run long, and the L can be lost altogether. The page says when
  that's likely. Taking every hint won the three tanks in a median of 5, 8 and 8 weeks over 60 seeds
  each, but 9 of the third tank's games went past week 25.
- Everyone's first game has the same seed. Later ones are random.
- If a family gets too inbred for its odds to be worked out quickly, the page says so and gives none.

## The code

site/src/rules has no vars or views. Start with genes, records, family and marks, and then game. The
hidden genes are private to family.stet, so the chart, the odds and the hints work from the records.
keeper.stet and trophies.stet have the page's state, and views/ draws it.

The page uses Stet's look, icons, dialog, tabs, toasts, tooltips, extra/zoomable and extra/undo. The
chart isn't an extra/tree_view, since a snail has two parents, and there's no table for
extra/data_table or list to reorder for extra/sortable.
