// Worksheets to try the page on. The first two have the slips that real ones do.

pub const revision: Str = embed "revision.txt"
pub const grammar: Str = embed "grammar.txt"
pub const science: Str = embed "science.txt"
