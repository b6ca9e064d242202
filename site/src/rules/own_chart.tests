import json
import random
import ../support/games { own_game, play_all, raising, with_dill_alone }
import ../support/wander { wander_on }
import ./family { real_genes }
import ./game { Game }
import ./luck { Seed }
import ./stories { Story }

fn chart_of(game: Game) -> OwnChart { game.own_chart() else panic("the player keeps the chart") }

fn score_of(game: Game) -> Score { chart_of(game).score(marks(game.records())) }

test "only the claim is inked, and two Ls count as two in whichever order they come" {
  var game = own_game()
  claims = each([Claim.left, :two_lefts], [Claim.two_lefts, :left])
  expect game.claim_gene(:snail(0), claims[0])
  expect score_of(game).inked == if claims[0] == :left { 1 } else { 2 }
  expect game.claim_gene(:snail(0), claims[1]) and game.claim_gene(:snail(0), claims[1])
  expect chart_of(game).genes(0) == [:left, :left] and chart_of(game).genes(3) == [none, none]
  expect score_of(game) == Score { inked: 2, proved: 6, blots: 0 }
}

test "a refused claim is one blot a week, for each snail and each claim" {
  var game = own_game()
  for (id, claimed) in [(5, Claim.right), (5, :left), (3, :right), (5, :right)] {
    expect not game.claim_gene(:snail(id), claimed)
  }

  expect score_of(game) == Score { inked: 0, proved: 6, blots: 3 }
  game.play(:next_week)
  expect not game.claim_gene(:snail(5), :right) and score_of(game).blots == 4
}

test "the chart can be taken back up only if nothing had been done when it was given up" {
  var game = own_game()
  expect game.is_untouched()
  game.give_up_chart()
  expect game == Game(:siblings, 1)

  game.take_chart()
  _ = game.claim_gene(:snail(each(3, 5)), :left)
  expect not game.is_untouched()
  game.give_up_chart()
  game.take_chart()
  expect game.own_chart() is none and not game.is_untouched()
}

test "a saved chart isn't believed if its ink isn't proved" {
  var game = own_game()
  _ = game.claim_gene(:snail(3), :left)
  (text, real) = (json.encode(game), `"snail":3,"claimed":"left"`)
  forgery =
    each(`"snail":3,"claimed":"right"`, `"snail":5,"claimed":"left"`, `"snail":6,"claimed":"left"`)
  expect text.contains(real) and json.try_decode<Game>(text) == game
  expect json.try_decode<Game>(text.replace(real, forgery)) is none
}

test "claims change no snail and no hatching, and what they ink is true" (
  story: Story,
  seed: Seed,
) {
  var own = own_game(story, seed), plain = Game(story, seed), rng = random.new(seed)
  for _ in 0..40 {
    turn = Seed.wrap(rng.next())
    (own, plain) = (wander_on(own, turn, 4), wander_on(plain, turn, 4))
    _ = own.claim_gene(:snail(rng.below(own.pets.size)), Claim.all[rng.below(3)])
    _ = own.claim_gene(:clutch(rng.below(own.broods.size)), Claim.all[rng.below(3)])
  }

  expect own.family == plain.family and own.pets == plain.pets and own.broods == plain.broods
  expect json.try_decode<Game>(json.encode(own)) == own
  for id, genes in real_genes(own.family) {
    written = chart_of(own).genes(id)
    for gene in Gene.all {
      expect written.count(it => it == gene)
        <= [genes.from_mother, genes.from_father].count(it => it == gene)
    }
  }
}

test "making every claim gives the page's own chart, and a full score" (story: Story, seed: Seed) {
  var game = wander_on(own_game(story, seed), seed, 120)
  for id in 0..game.pets.size {
    for claimed in Claim.all { _ = game.claim_gene(:snail(id), claimed) }
  }

  expect every id, mark in marks(game.records()) { chart_of(game).genes(id) == mark.genes() }
  expect score_of(game).inked == score_of(game).proved
}

test "ink erases just the guess that it contradicts" {
  (id, claimed, survivors) = each(
    (1, Claim.right, [Pair.both_right, :one_of_each].list()),
    (0, Claim.left, [Pair.one_of_each, :both_left].list()),
    (0, Claim.two_lefts, [Pair.both_left].list()),
  )
  for guess in Pair.all {
    var game = own_game()
    game.pencil(id, guess)
    game.pencil(5, guess)
    expect game.claim_gene(:snail(id), claimed)
    expect chart_of(game).guesses.has(id) == survivors.has(guess) and chart_of(game).guesses.has(5)
    expect Pair.all.filter(it => chart_of(game).can_guess(id, it)) == survivors
  }
}

test "a saved guess isn't believed if it's against its ink, or for no snail" {
  var game = own_game()
  _ = game.claim_gene(:snail(3), :left)
  game.pencil(3, :both_left)
  (text, real) = (json.encode(game), `[3,"both_left"]`)
  expect text.contains(real) and json.try_decode<Game>(text) == game
  expect json.try_decode<Game>(text.replace(real, each(`[3,"both_right"]`, `[6,"both_left"]`)))
    is none
}

test "a clutch's claim has to be proved of those in its jar, for as long as there are any" {
  var game = with_dill_alone()
  expect game.claim_gene(:snail(6), :two_lefts) and not game.claim_gene(:clutch(2), :two_lefts)
  play_all(edit game, [:put_outside(2)])
  expect game.claim_gene(:clutch(2), :two_lefts) and chart_of(game).has_inked(:clutch(2), :left)
}

test "a clutch's ink goes on each snail that's lifted from it, to the last, and on no other" {
  var game = with_dill_alone()
  expect game.claim_gene(:clutch(4), :left)
  play_all(edit game, [:lift(2), :collect, :release(8), :release(9)])
  for snail in 10..15 { play_all(edit game, [:lift(4), :release(snail)]) }
  expect chart_of(game).ink.map(it => it.snail) == [7, 10, 11, 12, 13, 14]
  expect chart_of(game).ink.all(it => it.claimed == :left) and not game.is_in_jar(4)
}

test "the young of two snails with two Ls arrive with as much as was claimed" {
  var game = with_dill_alone()
  play_all(edit game, [:lift(2), :lift(2), :release(7), :release(9)])
  play_all(edit game, raising(8, 6, 6))
  play_all(edit game, [:lift(6)])
  expect game.claim_gene(:clutch(6), :left)
  play_all(edit game, [:lift(6), :release(11)])
  expect chart_of(game).genes(11) == [none, :left] and game.claim_gene(:clutch(6), :two_lefts)
  play_all(edit game, [:lift(6)])
  expect every snail in 10..=12 { chart_of(game).genes(snail) == [:left, :left] }
}

test "a refused claim about a clutch is one blot a week, apart from any about its snails" {
  var game = own_game()
  for (id, claimed) in [(1, Claim.right), (1, :two_lefts), (0, :right), (1, :right)] {
    expect not game.claim_gene(:clutch(id), claimed)
  }

  expect not game.claim_gene(:snail(3), :right)
  expect score_of(game) == Score { inked: 0, proved: 6, blots: 4 }
  game.play(:next_week)
  expect not game.claim_gene(:clutch(1), :right) and score_of(game).blots == 5
}

test "a clutch's saved ink isn't believed unless its snails have it, and its jar is proved to" {
  var game = with_dill_alone()
  expect game.claim_gene(:snail(6), :two_lefts) and game.claim_gene(:clutch(4), :left)
  (text, real) = (json.encode(game), `"clutch":4,"claimed":"left"`)
  forgery = each(
    `"clutch":2,"claimed":"left"`,
    `"clutch":1,"claimed":"left"`,
    `"clutch":6,"claimed":"left"`,
  )
  expect text.contains(real) and json.try_decode<Game>(text) == game
  expect json.try_decode<Game>(text.replace(real, forgery)) is none
}
