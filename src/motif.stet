// A motif is a table that gives a score to each base at each position.

// The scores of A, C, G and T at one position, indexed by `Int(base)`.
pub type Column = [Int; 4]

pub data Motif { name: Text, columns: List<Column> } where columns.size > 0
