// What the keeper's note says: the week's news, and the adviser's next move.
import ./rules/advice { advise, free_mate }
import ./rules/game { Game }
import ./rules/genes { Coil }
import ./rules/looks { name_of }
import ./rules/odds
import ./rules/outlook { Outlook }
import ./rules/records { ClutchId, SnailId }
import ./rules/stories { lefty, leftys_mother }

const premise: Text =
  "Lefty coils left, and can't pair with any right-coiling neighbor. Breed it a mate. "
    + "A shell follows its mother's genes, so you need a mother with two L genes."

const epilogue =
  "Lefty has a mate. Keep breeding to see how their young coil, or choose another tank."

// What takes the place of the hints.
pub table warning(outlook: Outlook) -> Str? {
  :fair    => none
  :cold    => "The L may have been lost. Strangers can bring it back, but starting the tank over is likely to be quicker."
  :tangled => "This family is too tangled for odds, so there are no hints, and no warning if the L is lost."
}

pub fn news(game: Game) -> Text {
  if game.week == 1 {
    return if game.story == :siblings { premise } else { game.story.blurb }
  }

  reports = [Coil.left, Coil.right].filter_map(coil => hatching(game, coil))
  if game.winning_clutch() is some(id) and game.broods[id].laid_in == game.week {
    return "Lefty has paired at last."
  }

  if not reports.is_empty() { return reports.join(" ") }
  if game.kept_clutches().any(id => game.broods[id].is_grown) {
    return "Nothing hatched this week, but there are young snails big enough for the tank."
  }

  "Nothing hatched this week."
}

fn hatching(game: Game, coil: Coil) -> Text? {
  var mothers = Set<SnailId>()
  for id, clutch in game.records().clutches {
    if game.broods[id].hatched_in == game.week and clutch.coil == coil {
      mothers.add(clutch.mother)
    }
  }

  names = mothers.keys().map(name_of)
  eggs = "{try joined(names.map(name => "{name}'s"))} eggs"
  who: Text = if names is [name] { name } else { "each" }
  is_own_chart = game.own_chart() is not none
  match coil {
    :left if is_own_chart => "{eggs} hatched left!"
    :left => "{eggs} hatched left! So {who} has two L genes."
    :right if is_own_chart => "{eggs} hatched right."
    :right => "{eggs} hatched right, so {who} has an R."
  }
}

fn joined(items: [Text]) -> Text? {
  last = try items.last()
  if items.size == 1 { last } else { "{items[..items.size - 1].join(", ")} and {last}" }
}

pub fn hint(game: Game) -> Text {
  if game.winning_clutch() is not none { return epilogue }
  match advise(game) {
    :pair(one, other) => pairing_hint(game, one, other)
    :separate(id) =>
      "Move {mother_of(game, id)}'s eggs to a jar. They won't hatch in the cold soil."
    :feed(id) => "Feed {jar_of(game, id)}. {promise_of(game, id)}"
    :lift(id) => "Lift a snail out of {jar_of(game, id)}. {promise_of(game, id)}"
    :put_outside(id) if game.is_in_jar(id) =>
      "Empty {jar_of(game, id)}, to make room for the new eggs."
    :put_outside(id) if free_mate(game) is not none =>
      "Clear {mother_of(game, id)}'s eggs from the soil, so that Lefty can pair."
    :put_outside(id) => "Put {mother_of(game, id)}'s eggs outside. They aren't worth a jar."
    :release(id) => "Pick {name_of(id)} and release it, to make room in the tank."
    :collect => "The line is running thin. Find a stranger, who might carry an L."
    :relabel(_, _) | :next_week => "That's all that's worth doing for now. Go on to next week."
  }
}

fn pairing_hint(game: Game, one: SnailId, other: SnailId) -> Text {
  couple = "Pair {name_of(one)} with {name_of(other)}."
  if one == lefty { return "{couple} Their shells match!" }
  if game.week == 1 and game.records().parents(one)?.father == leftys_mother {
    return "{couple} Lefty's mother fathered {name_of(one)}, so there's an L under that right-coiled shell."
  }

  if odds.of_snail(game.records(), one)?.two_lefts == 0.0 {
    return "{couple} {name_of(one)}'s eggs won't coil left, but they may inherit two L genes."
  }

  "{couple} A right-coiled shell can hide two L genes, and the snail's own eggs will tell."
}

fn mother_of(game: Game, id: ClutchId) -> Text { name_of(game.records().clutches[id].mother) }

fn jar_of(game: Game, id: ClutchId) -> Text {
  :jar(jar) = game.broods[id].place else panic("the adviser only names clutches that are in jars")
  "jar {jar + 1} ({mother_of(game, id)}'s)"
}

fn promise_of(game: Game, id: ClutchId) -> Str {
  if game.records().clutches[id].coil == :left { return "Any of them would suit Lefty." }
  "They all coil right, but their own genes will only show a generation later."
}
