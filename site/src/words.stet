// The page's sentences that depend on the state of the game.
import ./rules/gene_claims { WhatIf }
import ./rules/game { Game, Refusal }
import ./rules/genes { Claim, Coil, Gene, Genes, Pair }
import ./rules/looks { name_of }
import ./rules/marks { LeftClue, Mark, TwoLeftsClue }
import ./rules/odds { Odds, percent }
import ./rules/own_chart { OwnChart, Score }
import ./rules/records { Clutch, ClutchId, Records, SnailId }
import ./rules/tank { Brood }

pub fn refusal(reason: Refusal) -> Text {
  match reason {
    :not_there => "That's no longer there."
    :same_snail => "It takes two."
    :different_coils => "Their shells are mirror images, so they can't mate."
    :has_paired(id) => "{name_of(id)} has already paired this week."
    :eggs_in_soil => "Clear these eggs from the soil before the next pairing."
    :no_free_jar => "Every jar is taken."
    :not_hungry => "That clutch isn't hungry."
    :no_leaves => "No lettuce until next week."
    :not_grown => "They're too small to lift out."
    :tank_is_full => "The tank is full."
    :lefty_stays => "Lefty stays."
    :has_collected => "You've searched the garden this week."
  }
}

pub fn chance_of_two_lefts(found: Odds?) -> Text {
  found.map(odds => percent(odds.two_lefts)) else "too tangled to say"
}

pub fn origin(game: Game, id: SnailId) -> Text {
  parents =
    game.records().parents(id) else return "Found in the garden, so its parents are unknown."
  mother = name_of(parents.mother)
  laid = "Laid by {mother}, fathered by {name_of(parents.father)}."
  if game.own_chart() is not none { return laid }
  genes = if game.records().snails[id].coil == :left { "two L genes" } else { "an R" }
  "{laid} This shell shows that {mother} has {genes}."
}

// Each gene that's proved, with the reason, and then what it would take to prove the rest.
pub fn clues(records: Records, id: SnailId, mark: Mark) -> List<(Gene?, Text)> {
  if mark.two_lefts is some(clue) { return [(:left, two_lefts_clue(records, clue))] }
  var found = List<(Gene?, Text)>()
  if mark.right is some(clutch) { found.push((:right, right_clue(records, id, clutch))) }
  if mark.left is some(clue) { found.push((:left, left_clue(records, id, clue))) }
  if mark.right is none {
    found.push((none, "Its own eggs would show whether it has two L genes."))
  } else if mark.left is none {
    found.push((none, "An LL parent or child would prove an L. Nothing can prove a second R."))
  }

  found
}

// The reason for each gene that the player has inked, and no word of any other.
pub fn own_clues(records: Records, id: SnailId, mark: Mark, own: OwnChart) -> List<(Gene?, Text)> {
  clues(records, id, mark).filter(((gene, _)) => gene is not none and own.genes(id).has(gene))
}

pub table clutch_caption(claimed: Claim) -> Str {
  :right     => "All have an R"
  :left      => "All have an L"
  :two_lefts => "All have two Ls"
}

// What the player has inked for a whole clutch. Two Ls say all that one L does.
pub fn clutch_ink(id: ClutchId, own: OwnChart) -> List<(Gene?, Text)> {
  inked = Claim.all.filter(it => own.has_inked(:clutch(id), it))
  inked.filter(it => it != :left or not inked.has(:two_lefts)).map(it => {
    gene: Gene? = if it == :right { :right } else { :left }
    (gene, "Inked: {clutch_caption(it)}.")
  })
}

// Who a claim about a clutch is about.
pub fn all_of(brood: Brood) -> Text {
  if not brood.is_kept() { return "“All” means just those lifted out." }
  "“All” means those lifted out, and the {brood.headcount} still in the jar."
}

pub fn supposing(records: Records, what_if: WhatIf) -> Text {
  match what_if.exception {
    :snail(id) => "What if {were(id, what_if.genes)}?"
    :in_jar(id, egg) => {
      clutch = records.clutches[id]
      parents = "{were(clutch.mother, what_if.genes)}, {were(clutch.father, what_if.genes)}"
      "What if {parents}, and one that's still in the jar were {letters(egg)}?"
    }
  }
}

fn were(id: SnailId, genes: [Genes]) -> Text { "{name_of(id)} were {letters(genes[id])}" }

pub fn score(tally: Score) -> Text {
  "Inked {tally.inked} of {tally.proved}, {tally.blots.with_noun("blot", "blots")}"
}

fn two_lefts_clue(records: Records, clue: TwoLeftsClue) -> Text {
  match clue {
    :laid_left(clutch) => "Its eggs by {name_of(records.clutches[clutch].father)} hatched left, which takes two L genes."
    :both_parents => "Both of its parents have only L genes to give, so it has two."
  }
}

fn left_clue(records: Records, id: SnailId, clue: LeftClue) -> Text {
  match clue {
    :parent(parent) => {
      role = if records.parents(id)?.mother == parent { "mother" } else { "father" }
      "Its {role}, {name_of(parent)}, had only L genes to give."
    }
    :child(child) => "Its child {name_of(child)} has two L genes, one from each parent."
  }
}

fn right_clue(records: Records, id: SnailId, proof_clutch: ClutchId) -> Text {
  clutch = records.clutches[proof_clutch]
  if clutch.mother == id {
    return "Its eggs by {name_of(clutch.father)} hatched right, which takes an R."
  }

  "Its descendant {name_of(clutch.mother)} laid a right-coiled clutch, with an R that can only have come from here."
}

// What the chart shows of a snail, for a screen reader.
pub fn summary(coil: Coil, genes: [Gene?], guess: Pair?) -> Text {
  inked = genes.map(gene => Text(gene?.letter else "unknown")).join(" and ")
  penciled = guess.map(it => ", {it.letters} in pencil") else ""
  "coils {coil.word}, genes {inked}{penciled}"
}

pub fn letters(genes: Genes) -> Text { genes.in_order().map(gene => gene.letter).join("") }

pub fn hatching(coil: Coil?) -> Text { coil.map(it => "hatched {it.word}") else "not hatched" }

// What the chart shows of a clutch, for a screen reader.
pub fn tag_summary(clutch: Clutch, label: Str) -> Text {
  name = "{name_of(clutch.mother)}'s clutch by {name_of(clutch.father)}"
  labeled: Text = if label.is_blank() { "" } else { ", labeled {label}" }
  "{name} on the chart: {hatching(clutch.coil)}{labeled}"
}
