// The small signs that stand for a coil and for a pair of genes, all over the page.
import icons { Icon }
import ../rules/genes { Coil, Gene }

pub view CoilBadge(coil: Coil) {
  <span class="coil coil-{coil.name}">
    <Icon name={if coil == :left { icons.rotate_ccw } else { icons.rotate_cw }}/>
    "coils {coil.word}"
  </span>
}

pub view Beads(genes: [Gene?]) {
  <span class="beads">
    for i, gene in genes key i { <Bead gene={gene}/> }
  </span>
}

// A gene that isn't inked is a question mark.
pub view Bead(gene: Gene?) {
  <span class="bead" class.gene-left={gene == :left} class.gene-right={gene == :right}>
    {gene?.letter else "?"}
  </span>
}
