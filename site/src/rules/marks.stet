// What the family chart may write in ink. This works from the records alone, and each mark carries
// the clue that proves it.
//
// No mark says "two R genes", since no clutch can tell those from an R that hides an L.
import ./genes { Claim, Gene, Genes, both_left }
import ./records { ClutchId, Records, SnailId }

pub type TwoLeftsClue = laid_left(ClutchId) | both_parents

// A relative with two L genes can only have given an L, or been given one.
pub type LeftClue = parent(SnailId) | child(SnailId)

pub data Mark {
  two_lefts: TwoLeftsClue? = none,
  left: LeftClue? = none,
  // A right-coiled clutch, which would have coiled left if this snail had no R.
  right: ClutchId? = none,
}

pub fn Mark.is_true_of(self, genes: Genes) -> Bool {
  (@two_lefts is none or genes == both_left)
    and (@left is none or genes.has(:left))
    and (@right is none or genes.has(:right))
}

pub fn Mark.proves(self, claimed: Claim) -> Bool {
  match claimed {
    :right => @right is not none
    :left => @left is not none or @two_lefts is not none
    :two_lefts => @two_lefts is not none
  }
}

// The two genes as the chart writes them, with R first, and none for one that isn't proved.
pub fn Mark.genes(self) -> [Gene?; 2] {
  claim every real: Genes {
    if @is_true_of(real) { describes(result, real) }
  }

  // Nothing that has a clue is left out.
  claim result[0]
    == if @two_lefts is not none { :left } else if @right is not none { :right } else { none }
  claim result[1] == if @two_lefts is not none or @left is not none { :left } else { none }

  if @two_lefts is not none { return [:left, :left] }
  [@right.map(_ => Gene.right), @left.map(_ => Gene.left)]
}

// Whether each gene that's written is a different one of the real two.
pub spec fn describes(written: [Gene?; 2], real: Genes) -> Bool {
  (hers, his) = (real.from_mother, real.from_father)
  ((written[0] else hers) == hers and (written[1] else his) == his)
    or ((written[0] else his) == his and (written[1] else hers) == hers)
}

// Gives a mark for each snail.
pub fn marks(records: Records) -> List<Mark> {
  claim never panics
  claim result.size == records.snails.size
  claim every id, mark in result {
    has_true_clues(records, result.map(it => it.two_lefts is not none), id, mark)
  }

  // The chart doesn't play safe by staying blank: a left-coiled clutch always marks its mother.
  claim every clutch in records.clutches {
    if clutch.coil == :left { result[clutch.mother].two_lefts is not none }
  }

  // A mark is true whatever the genes really are, so long as they fit the records.
  claim every genes: List<Genes> {
    if records.allow(genes) {
      every id, mark in result { mark.is_true_of(genes[id]) }
    }
  }

  certain = certain_of(records)
  chart = List.filled_by(records.snails.size, id => mark_of(records, certain, id))
  prove chart.map(it => it.two_lefts is not none) == certain
  chart
}

// Whether the clutches and relatives that a mark names are what the notebook says that they are.
spec fn has_true_clues(records: Records, certain: [Bool], id: SnailId, mark: Mark) -> Bool {
  require id < certain.size == records.snails.size

  parents = records.parents(id)
  two_lefts_holds = match mark.two_lefts {
    none => true
    some(:laid_left(clutch)) =>
      records.clutches.get(clutch)?.mother == id and records.clutches[clutch].coil == :left
    some(:both_parents) => has_flagged_parents(records, certain, id)
  }

  left_holds = match mark.left {
    none => true
    some(:parent(parent)) =>
      (parents?.mother == parent or parents?.father == parent) and certain[parent]
    some(:child(child)) => certain.get(child) == true
      and records.parents(child) is some(its)
      and (its.mother == id or its.father == id)
  }

  right_holds = mark.right is none
    or (mark.right is some(clutch) and records.clutches.get(clutch)?.coil == :right)
  two_lefts_holds and left_holds and right_holds
}

// Flags the snails that are proved to have two L genes.
fn certain_of(records: Records) -> List<Bool> {
  pass_down(records, List.filled_by(records.snails.size, id => has_laid_left(records, id)))
}

fn left_clutch_of(records: Records, id: SnailId) -> ClutchId? {
  records.clutches.find_where(clutch => clutch.mother == id and clutch.coil == :left)
}

fn has_laid_left(records: Records, id: SnailId) -> Bool { left_clutch_of(records, id) is not none }

// Whether every snail that's flagged has two L genes.
spec fn have_two_lefts(flags: [Bool], genes: [Genes]) -> Bool {
  flags.size == genes.size and every id, flag in flags {
    if flag { genes[id] == both_left }
  }
}

spec fn has_flagged_parents(records: Records, flags: [Bool], id: SnailId) -> Bool {
  require id < flags.size == records.snails.size

  records.parents(id) is some(parents) and flags[parents.mother] and flags[parents.father]
}

// Whether a parent or a child of this snail is flagged.
spec fn has_flagged_kin(records: Records, flags: [Bool], id: SnailId) -> Bool {
  require id < flags.size == records.snails.size

  (records.parents(id) is some(parents) and (flags[parents.mother] or flags[parents.father]))
    or any child, flag in flags { flag and records.is_parent(id, child) }
}

// Starts from some snails with two L genes, and adds those who have two such parents. One pass is
// enough, since parents are recorded before their young.
fn pass_down(records: Records, start: [Bool]) -> List<Bool> {
  require start.size == records.snails.size
  claim result.size == start.size
  claim every id, flag in start {
    result[id] == (flag or has_flagged_parents(records, result, id))
  }

  claim every genes: List<Genes> {
    if records.allow(genes) and have_two_lefts(start, genes) { have_two_lefts(result, genes) }
  }

  var flags = start.list()
  for id in 0..flags.size {
    parents = records.parents(id) else continue
    if flags[parents.mother] and flags[parents.father] { flags[id] = true }
  }

  flags
}

// `certain` flags the snails that are proved to have two L genes.
fn mark_of(records: Records, certain: [Bool], id: SnailId) -> Mark {
  require id < certain.size == records.snails.size
  claim every genes: List<Genes> {
    if records.allow(genes) and have_two_lefts(certain, genes) { result.is_true_of(genes[id]) }
  }

  claim (result.two_lefts is not none) == certain[id]
  claim if not certain[id]
      or has_laid_left(records, id)
      or has_flagged_parents(records, certain, id) {
    has_true_clues(records, certain, id, result)
  }

  if not certain[id] {
    return Mark { left: left_clue(records, certain, id), right: right_clue(records, certain, id) }
  }

  match left_clutch_of(records, id) {
    some(clutch) => Mark { two_lefts: :laid_left(clutch) }
    none => Mark { two_lefts: :both_parents }
  }
}

fn left_clue(records: Records, certain: [Bool], id: SnailId) -> LeftClue? {
  require id < certain.size == records.snails.size
  claim every genes: List<Genes> {
    if records.allow(genes) and have_two_lefts(certain, genes) and result is not none {
      genes[id].has(:left)
    }
  }

  claim (result is none) == not has_flagged_kin(records, certain, id)

  if records.parents(id) is some(parents) {
    if certain[parents.mother] { return :parent(parents.mother) }
    if certain[parents.father] { return :parent(parents.father) }
  }

  for other in 0..certain.size {
    if certain[other] and records.is_parent(id, other) { return :child(other) }
  }

  none
}

// Supposes that the snail has two L genes, and looks for a clutch that says otherwise. The snail's
// own clutch is the plainest such clue, but a descendant's may do.
fn right_clue(records: Records, certain: [Bool], id: SnailId) -> ClutchId? {
  require id < certain.size == records.snails.size
  claim every genes: List<Genes> {
    if records.allow(genes) and have_two_lefts(certain, genes) and result is not none {
      genes[id].has(:right)
    }
  }

  own = records.clutches.find_where(clutch => clutch.mother == id and clutch.coil == :right)
  if own is not none { return own }

  would_follow = suppose(records, certain, id)
  records.clutches.find_where(clutch => would_follow[clutch.mother] and clutch.coil == :right)
}

// Flags the snails that would be sure to have two L genes, if this one did.
fn suppose(records: Records, certain: [Bool], id: SnailId) -> List<Bool> {
  require id < certain.size == records.snails.size

  var supposed = certain.list()
  supposed[id] = true
  pass_down(records, supposed)
}

// The chart leaves out nothing that the clutches prove. For each gene that it doesn't write,
// there's a way to give out genes that fits the records, in which the snail doesn't have that gene.
// `real` only shows that the records are possible.
pub proof fn marks_all_that_is_proved(records: Records, real: List<Genes>, id: SnailId) {
  require records.allow(real) and id < records.snails.size

  spec mark = marks(records)[id]

  // This is also why two R genes are never written.
  claim if mark.two_lefts is none {
    any genes: List<Genes> {
      records.allow(genes) and genes[id].has(:right) and genes[id].has(:left)
    }
  }

  claim if mark.two_lefts is none and mark.left is none {
    any genes: List<Genes> { records.allow(genes) and not genes[id].has(:left) }
  }

  claim if mark.right is none {
    any genes: List<Genes> { records.allow(genes) and not genes[id].has(:right) }
  }

  certain = certain_of(records)
  prove mark == mark_of(records, certain, id)
  if certain[id] { return }  // Then the real genes are the example.

  // The three examples are witnesses in which the snail has one of each gene, two R and two L.
  witness_fits(records, certain, none)
  if mark.left is none { witness_fits(records, certain, id) }
  if mark.right is none { witness_fits(records, suppose(records, certain, id), none) }
}

// Why the clutches don't prove a claim: two genes for each snail, with which it would be false.
pub fn what_if(records: Records, id: SnailId, claimed: Claim) -> List<Genes>? {
  require id < records.snails.size
  claim (result is none) == marks(records)[id].proves(claimed)

  // `real` only shows that the records are possible.
  claim every real: List<Genes> {
    if records.allow(real) and result is some(genes) {
      records.allow(genes) and not claimed.is_true_of(genes[id])
    }
  }

  certain = certain_of(records)
  if mark_of(records, certain, id).proves(claimed) { return none }
  match claimed {
    :right => witnesses(records, suppose(records, certain, id), none)
    :left => witnesses(records, certain, id)
    :two_lefts => witnesses(records, certain, none)
  }
}

// Genes that fit the records, with LL for the snails that must have it, and RL for the rest.
pub fn plainest_genes(records: Records) -> List<Genes> {
  claim result.size == records.snails.size
  claim every id, mark in marks(records) {
    result[id].has(:left) and result[id].has(:right) == (mark.two_lefts is none)
  }

  // `real` only shows that the records are possible.
  claim every real: List<Genes> {
    if records.allow(real) { records.allow(result) }
  }

  witnesses(records, certain_of(records), none)
}

// Whether the flagged snails could be all that have two L genes.
spec fn could_be_all(records: Records, flags: [Bool]) -> Bool {
  flags.size == records.snails.size
    and (every id in 0..flags.size {
      if has_flagged_parents(records, flags, id) { flags[id] }
    })
    and every clutch in records.clutches {
      if clutch.coil is some(coil) { flags[clutch.mother] == (coil == :left) }
    }
}

// Gives the flagged snails two L genes, `bare` two R genes, and every other snail one of each.
fn witness(records: Records, flags: [Bool], bare: SnailId?, id: SnailId) -> Genes {
  require id < flags.size == records.snails.size

  if flags[id] { return both_left }
  if id == bare { return Genes { from_mother: :right, from_father: :right } }
  if records.parents(id) is some(parents) and (flags[parents.mother] or parents.father == bare) {
    Genes { from_mother: :left, from_father: :right }
  } else {
    Genes { from_mother: :right, from_father: :left }
  }
}

fn witnesses(records: Records, flags: [Bool], bare: SnailId?) -> List<Genes> {
  require flags.size == records.snails.size

  List.filled_by(flags.size, id => witness(records, flags, bare, id))
}

proof fn witness_fits(records: Records, flags: [Bool], bare: SnailId?) {
  require could_be_all(records, flags)
  require if bare is some(id) {
    id < flags.size and not flags[id] and not has_flagged_kin(records, flags, id)
  }

  claim records.allow(witnesses(records, flags, bare))
}
