// Workers' records as earlier versions of the page saved them, which have to go on opening.

// "Pipe" has three credits since its mistake, and is still owed a scene.
pub const owed_a_scene: Str = embed "owed_a_scene.json"

// The worker has every star. One of four cones is on the truck.
pub const before_blanks: Str = embed "before_blanks.json"

// The worker has met the first 13 words, and has laid two long planks in front of the truck, which
// is right.
pub const before_teach_next: Str = embed "before_teach_next.json"
