// Lets tests see what no player can.
pub fn real_genes(family: Family) -> List<Genes> { family.genes }
