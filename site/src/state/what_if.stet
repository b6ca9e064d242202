// The what-if that says why the last claim was a blot. It's shown until it's closed, or anything
// else is done to the game.
import ../rules/gene_claims { WhatIf }

pub var shown: WhatIf? = none

pub fn show(take found: WhatIf) { @shown = found }

pub fn close() { @shown = none }
