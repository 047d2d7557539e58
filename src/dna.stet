// The DNA alphabet.

pub table Base | symbol: u8 | complement: Base {
  a            | 'A'        | :t
  c            | 'C'        | :g
  g            | 'G'        | :c
  t            | 'T'        | :a
}

// One place in a sequence. It's none if the letter there is unknown, as N is.
pub type Letter = Base?

// Returns the base that this byte spells, in either case.
pub table base_of(byte: u8) -> Base? {
  'A' or 'a' => :a
  'C' or 'c' => :c
  'G' or 'g' => :g
  'T' or 't' => :t
  else       => none
}

test "a base is read back from its symbol, in either case" {
  base = each(Base.all)
  expect base_of(base.symbol) == base
  expect base_of(base.symbol.lower_ascii()) == base
}
