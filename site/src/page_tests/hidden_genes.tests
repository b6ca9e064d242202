// Nothing that the player is shown may depend on the hidden genes, except by way of a hatching.
import test_tabs
import ../narration { hint, news }
import ../rules/advice { advise }
import ../rules/family { real_genes }
import ../rules/game { Game, Move }
import ../rules/looks { looks, name_of }
import ../rules/luck { Seed }
import ../rules/outlook { outlook }
import ../rules/stories { Story }
import ../support/chance { is_near }
import ../support/games { after }
import ../support/presses { open_saved }

test "two games with the same records get the same hints and news" (
  story: Story,
  seeds: (Seed, Seed),
) {
  var one = Game(story, seeds.0), other = Game(story, seeds.1)
  while one.records() == other.records() and one.week < 5 {
    expect advise(one) == advise(other) and hint(one) == hint(other)
    expect news(one) == news(other) and outlook(one) == outlook(other)
    move = advise(one)
    one.play(move)
    other.play(move)
  }
}

// Week 3, with two snails just lifted from Aster's clutch, and a stranger just found.
fn with_newcomers(seed: Seed) -> Game {
  moves: List<Move> = [
    :pair(3, 4), :separate(2), :next_week, :feed(2), :feed(2), :next_week, :lift(2), :lift(2),
    :collect,
  ]
  after(moves, from: Game(:siblings, seed))
}

// What the page says with each snail of the tank picked in turn.
fn screens(game: Game) -> List<Text> {
  tab = open_saved(game)
  seen = game.residents().map(id => {
    tab.click(name_of(id))
    tab.screen()
  })

  tab.close()
  seen
}

test "the page reads the same, whatever genes the snails are hiding" with test_tabs {
  one = with_newcomers(1)
  others = List
    .filled_by(200, seed => with_newcomers(Seed(seed)))
    .filter(it => it.records() == one.records())
  other = others.first_where(it => every id in 5..=8 {
    real_genes(it.family)[id] != real_genes(one.family)[id]
  }) else panic("some seed gives these four snails other genes")

  expect screens(one) == screens(other)
}

test "a stranger's color says nothing of its genes" {
  strangers = List.filled_by(3000, seed => {
    game = after([:collect], from: Game(:siblings, Seed(seed)))
    (looks(game.records(), game.seed)[6].hue, real_genes(game.family)[6].has(:left))
  })

  for hue in Set.of(strangers.map(it => it.0)) {
    alike = strangers.filter(it => it.0 == hue)
    expect is_near(alike.count(it => it.1), alike.size, 11.0 / 36.0)
  }
}
