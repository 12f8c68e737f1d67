// The recipes that a new visitor finds in the box.

pub const cake: Str = embed "apple-crumb-cake.txt"
pub const lasagna: Str = embed "lasagna.txt"
pub const pie: Str = embed "lemon-meringue-pie.txt"
