// Exact sums over all the genes that a family might have, without listing them. Each fact is a
// table of weights over a few snails, and the snails are summed out one at a time. This is known as
// variable elimination.
import ./records { SnailId }

// A snail has 0, 1 or 2 L genes. There's a weight for each way to give those counts to `snails`, at
// the position that the counts spell in base 3, with the first snail's as the lowest digit.
pub data Weights { snails: List<SnailId>, values: List<F64> }

// Multiplies the tables, and sums out every snail but one. It gives up, with none, rather than
// build a table over more than `most_snails`.
pub fn weigh(take tables: List<Weights>, wanted: SnailId, most_snails: Int) -> List<F64>? {
  for snail in try order_of_removal(tables, wanted, most_snails) {
    merged = multiply(tables.filter(it => it.snails.has(snail)), snail)
    tables.retain(it => not it.snails.has(snail))
    tables.push(sum_out_first(merged))
  }

  multiply(tables, wanted).values
}

// Takes the snail with the fewest links each time, which keeps the tables small.
fn order_of_removal(tables: [Weights], wanted: SnailId, most_snails: Int) -> List<SnailId>? {
  var links = Map<SnailId, Set<SnailId>>(), order = List<SnailId>()
  for weights in tables { link_all(edit links, weights.snails) }
  loop {
    others = links.keys().filter(snail => snail != wanted)
    next = others.min_by(snail => links[snail].size) else return order
    linked = (links.swap_remove(next) else panic("it's one of the keys")).keys()
    if linked.size > most_snails { return none }
    rest = linked.filter(snail => snail != next)
    link_all(edit links, rest)
    for snail in rest { links[snail].swap_remove(next) }
    order.push(next)
  }
}

fn link_all(edit links: Map<SnailId, Set<SnailId>>, snails: [SnailId]) {
  for snail in snails {
    edit linked = links.get_or_insert(snail, Set())
    for other in snails { linked.add(other) }
  }
}

// The product is over all of the tables' snails, beginning with `first`.
fn multiply(tables: [Weights], first: SnailId) -> Weights {
  snails = Set.of([first] + tables.flat_map(it => it.snails)).keys()
  var values = List.filled(3.pow(snails.size), 1.0)
  for weights in tables {
    strides = weights.snails.map(snail => 3.pow(snails.find(snail) else panic("it was gathered")))
    for at, edit value in values {
      var position = 0
      for _, stride in reverse strides { position = position * 3 + at / stride % 3 }
      value *= weights.values[position]
    }
  }

  Weights { snails, values }
}

// Only the ratios matter, so the sums are scaled to keep a long history from rounding them to 0.
fn sum_out_first(weights: Weights) -> Weights {
  total = weights.values.sum()
  Weights {
    snails: weights.snails[1..].list(),
    values: weights.values.chunks(3).map(counts => counts.sum() / total),
  }
}
