// The recipes that a new visitor finds in the box.

pub const cake: Str = embed "apple-crumb-cake.txt"
