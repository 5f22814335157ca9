// A made-up theme to try the page on.
pub const name = "harbor.css"
pub const source: Str = embed "harbor.txt"
