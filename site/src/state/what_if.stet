// The what-if that says why the last claim was a blot. It's shown until it's closed, or anything
// else is done to the game.
import ../rules/gene_claims { WhatIf }

pub var shown: WhatIf? = none

// A claim that's repeated gives the same what-if, so this is how the chart can tell that it should
// bring that back into view.
pub var times_shown = 0

pub fn show(take found: WhatIf) {
  @shown = found
  @times_shown += 1
}

pub fn close() { @shown = none }
