{"story":"siblings","seed":1,"family":{"records":{"snails":[{"coil":"right"},{"coil":"right"},{"coil":"left","clutch":0},{"coil":"right","clutch":1},{"coil":"right","clutch":1},{"coil":"right"}],"clutches":[{"mother":0,"father":1,"coil":"left"},{"mother":1,"father":0,"coil":"right"}]},"genes":[{"from_mother":"left","from_father":"left"},{"from_mother":"right","from_father":"right"},{"from_mother":"left","from_father":"right"},{"from_mother":"right","from_father":"left"},{"from_mother":"right","from_father":"left"},{"from_mother":"right","from_father":"right"}]},"pets":[{"paired_in":0},{"paired_in":0},{"spot":0,"paired_in":0},{"spot":1,"paired_in":0},{"spot":2,"paired_in":0},{"spot":3,"paired_in":0}],"broods":[{"place":"garden","label":{"text":"","tape":"cream"},"laid_in":0,"hatched_in":0,"meals":0,"is_grown":false,"headcount":6},{"place":"garden","label":{"text":"","tape":"cream"},"laid_in":0,"hatched_in":0,"meals":0,"is_grown":false,"headcount":6}],"week":1,"leaves":3,"has_collected":false,"charting":{"by_player":{"ink":[{"snail":3,"claimed":"left"},{"snail":0,"claimed":"two_lefts"}],"guesses":[[4,"both_right"]],"blots":[{"week":1,"snail":5,"claimed":"left"},{"week":1,"snail":3,"clutch":1,"claimed":"two_lefts"}]}}}
