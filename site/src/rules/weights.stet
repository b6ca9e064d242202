// Exact sums over all the genes that a family might have, without listing them. Each fact is a
// table of weights over a few snails, and the snails are summed out one at a time. This is known as
// variable elimination.
import ./records { SnailId }

// A snail has 0, 1 or 2 L genes. There's a weight for each way to give those counts to `snails`, at
// the position that the counts spell in base 3, with the first snail's as the lowest digit.
pub data Weights { snails: List<SnailId>, values: List<F64> }

// Multiplies the tables, and sums out every snail but one. It gives up, with none, rather than
// build a table over more than `most_snails`.
pub fn weigh(take tables: List<Weights>, wanted: SnailId, most_snails: Int) -> List<F64>? {
  order = try order_of_removal(tables, wanted, most_snails)
  var turns = List.filled(order.size + 1, order.size)
  for turn, snail in order { turns[snail] = turn }

  // Each table waits in the pile for whichever of its snails is removed first.
  var piles = List.filled(order.size + 1, List<Weights>())
  for weights in take tables { add_to_pile(edit piles, turns, weights) }
  for turn, snail in order {
    add_to_pile(edit piles, turns, sum_out_first(multiply(piles[turn], snail)))
  }

  multiply(piles[order.size], wanted).values
}

// A table with no snails left in it would scale every answer alike, so it's dropped.
fn add_to_pile(edit piles: List<List<Weights>>, turns: [Int], take weights: Weights) {
  turn = weights.snails.map(snail => turns[snail]).min() else return
  piles[turn].push(weights)
}

// Lists every snail but `wanted`. It takes the one with the fewest links each time, which keeps the
// tables small.
fn order_of_removal(tables: [Weights], wanted: SnailId, most_snails: Int) -> List<SnailId>? {
  count = (tables.flat_map(it => it.snails).max() else wanted) + 1
  var links = List.filled(count, List<SnailId>()), order = List<SnailId>()
  var waiting = List<SnailId>.filled_by(count, id => id).filter(id => id != wanted)
  for weights in tables { link_all(edit links, weights.snails) }
  while waiting.find_min_by(snail => links[snail].size) is some(at) {
    next = waiting.swap_remove(at)
    if links[next].size > most_snails { return none }
    rest = links[next].filter(snail => snail != next)
    link_all(edit links, rest)
    for snail in rest { links[snail].retain(other => other != next) }
    order.push(next)
  }

  order
}

fn link_all(edit links: List<List<SnailId>>, snails: [SnailId]) {
  for snail in snails {
    for other in snails {
      if not links[snail].has(other) { links[snail].push(other) }
    }
  }
}

// The product is over all of the tables' snails, beginning with `first`.
fn multiply(tables: [Weights], first: SnailId) -> Weights {
  snails = Set.of([first] + tables.flat_map(it => it.snails)).keys()
  var values = List.filled(3.pow(snails.size), 1.0)
  for weights in tables {
    strides = weights.snails.map(snail => 3.pow(snails.find(snail) else panic("it was gathered")))
    for at, edit value in values {
      var position = 0
      for _, stride in reverse strides { position = position * 3 + at / stride % 3 }
      value *= weights.values[position]
    }

    // Only the ratios matter, so they're scaled to keep a large family from rounding them to 0.
    total = values.sum()
    for edit value in values { value /= total }
  }

  Weights { snails, values }
}

fn sum_out_first(weights: Weights) -> Weights {
  Weights {
    snails: weights.snails[1..].list(),
    values: weights.values.chunks(3).map(counts => counts.sum()),
  }
}
