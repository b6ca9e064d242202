// Chance, drawn from a game's seed. Each snail has its own stream, so taking a move back or
// reloading the page can't give it other genes.
import random
import ./genes { Gene, Genes, Toss }
import ./odds { garden_rarity }
import ./records { SnailId }

pub type Seed = u32

pub fn tosses(seed: Seed, id: SnailId) -> (Toss, Toss) {
  var rng = random.stream(seed, id)
  (toss(edit rng), toss(edit rng))
}

fn toss(edit rng: random.Rng) -> Toss {
  if rng.below(2) == 0 { :first } else { :second }
}

pub fn garden_genes(seed: Seed, id: SnailId) -> Genes {
  var rng = random.stream(seed, id)
  Genes { from_mother: garden_gene(edit rng), from_father: garden_gene(edit rng) }
}

fn garden_gene(edit rng: random.Rng) -> Gene {
  if rng.below(garden_rarity) == 0 { :left } else { :right }
}
