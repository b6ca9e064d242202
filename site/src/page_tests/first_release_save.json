{"story":"siblings","seed":1,"family":{"records":{"snails":[{"coil":"right"},{"coil":"right"},{"coil":"left","clutch":0},{"coil":"right","clutch":1},{"coil":"right","clutch":1},{"coil":"right"},{"coil":"right","clutch":2},{"coil":"right","clutch":2},{"coil":"right"}],"clutches":[{"mother":0,"father":1,"coil":"left"},{"mother":1,"father":0,"coil":"right"},{"mother":3,"father":4,"coil":"right"},{"mother":4,"father":3,"coil":"right"},{"mother":6,"father":7,"coil":"left"},{"mother":7,"father":6,"coil":"right"},{"mother":3,"father":5},{"mother":5,"father":3}]},"genes":[{"from_mother":"left","from_father":"left"},{"from_mother":"right","from_father":"right"},{"from_mother":"left","from_father":"right"},{"from_mother":"right","from_father":"left"},{"from_mother":"right","from_father":"left"},{"from_mother":"right","from_father":"right"},{"from_mother":"left","from_father":"left"},{"from_mother":"right","from_father":"left"},{"from_mother":"right","from_father":"right"}]},"pets":[{"paired_in":0},{"paired_in":0},{"spot":0,"paired_in":0},{"spot":1,"paired_in":4},{"paired_in":1},{"spot":3,"paired_in":4},{"spot":4,"paired_in":3},{"spot":5,"paired_in":3},{"spot":6,"paired_in":0}],"broods":[{"place":"garden","label":{"text":"","tape":"cream"},"laid_in":0,"hatched_in":0,"meals":0,"is_grown":false,"headcount":6},{"place":"garden","label":{"text":"","tape":"cream"},"laid_in":0,"hatched_in":0,"meals":0,"is_grown":false,"headcount":6},{"place":{"jar":0},"label":{"text":"","tape":"sky"},"laid_in":1,"hatched_in":2,"meals":2,"is_grown":true,"headcount":4},{"place":"garden","label":{"text":"","tape":"lilac"},"laid_in":1,"hatched_in":2,"meals":0,"is_grown":false,"headcount":6},{"place":{"jar":2},"label":{"text":"At last","tape":"lemon"},"laid_in":3,"hatched_in":4,"meals":1,"is_grown":false,"headcount":6},{"place":{"jar":3},"label":{"text":"","tape":"cream"},"laid_in":3,"hatched_in":4,"meals":0,"is_grown":false,"headcount":6},{"place":"garden","label":{"text":"","tape":"mint"},"laid_in":4,"hatched_in":0,"meals":0,"is_grown":false,"headcount":6},{"place":"soil","label":{"text":"","tape":"sky"},"laid_in":4,"hatched_in":0,"meals":0,"is_grown":false,"headcount":6}],"week":4,"leaves":2,"has_collected":true}
