// How coiling is inherited. A snail has two copies of one gene, and they decide the shells of the
// eggs that it lays. They have no say in its own.

pub table Coil | word: Str {
  right        | "right"
  left         | "left"
}

pub table Gene | letter: Str {
  right        | "R"
  left         | "L"
}

pub data Genes { from_mother: Gene, from_father: Gene }

pub const both_left = Genes { from_mother: :left, from_father: :left }

pub fn Genes.has(self, gene: Gene) -> Bool { @from_mother == gene or @from_father == gene }

// The two genes as the chart writes them, with R first.
pub fn Genes.in_order(self) -> [Gene; 2] {
  if @from_mother == :right { [:right, @from_father] } else { [@from_father, :left] }
}

// How every egg coils that a snail with these genes lays. One R is enough to turn them all right.
pub fn Genes.coil_of_young(self) -> Coil {
  claim (result == :left) == (@from_mother == :left and @from_father == :left)

  if @has(:right) { :right } else { :left }
}

// Two genes, with no word of which parent gave which.
pub table Pair | letters: Str | genes: Genes {
  both_right   | "RR"         | Genes { from_mother: :right, from_father: :right }
  one_of_each  | "RL"         | Genes { from_mother: :right, from_father: :left }
  both_left    | "LL"         | Genes { from_mother: :left, from_father: :left }
}

// What a player can claim about a snail's genes.
pub table Claim | caption: Str {
  right         | "Has an R"
  left          | "Has an L"
  two_lefts     | "Has two Ls"
}

pub spec fn Claim.is_true_of(self, genes: Genes) -> Bool {
  match self {
    :right => genes.from_mother == :right or genes.from_father == :right
    :left => genes.from_mother == :left or genes.from_father == :left
    :two_lefts => genes.from_mother == :left and genes.from_father == :left
  }
}

// Which of its two genes a parent passes on.
pub type Toss = first | second

fn Genes.pass_on(self, toss: Toss) -> Gene {
  match toss {
    :first => @from_mother
    :second => @from_father
  }
}

pub fn Genes.could_come_from(self, mother: Genes, father: Genes) -> Bool {
  mother.has(@from_mother) and father.has(@from_father)
}

pub fn inherit(mother: Genes, father: Genes, mother_toss: Toss, father_toss: Toss) -> Genes {
  claim result.could_come_from(mother, father)

  // Each parent's gene goes by that parent's own toss.
  claim result.from_mother
    == if mother_toss == :first { mother.from_mother } else { mother.from_father }
  claim result.from_father
    == if father_toss == :first { father.from_mother } else { father.from_father }

  Genes { from_mother: mother.pass_on(mother_toss), from_father: father.pass_on(father_toss) }
}

// The four equally likely ways in which an egg of these parents can turn out.
pub fn outcomes(mother: Genes, father: Genes) -> List<Genes> {
  Toss.all.flat_map(hers => Toss.all.map(his => inherit(mother, father, hers, his)))
}
