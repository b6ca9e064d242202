# The Left-Handed Snail

A breeding puzzle in a web page, written in Stet. SPEC.md has the brief.
