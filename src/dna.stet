// The DNA alphabet.

pub table Base | symbol: u8 | complement: Base {
  a            | 'A'        | :t
  c            | 'C'        | :g
  g            | 'G'        | :c
  t            | 'T'        | :a
}

// One place in a sequence. It takes one byte, where a `Base?` takes two.
pub table Letter | base: Base? {
  a              | :a
  c              | :c
  g              | :g
  t              | :t
  unknown        | none
}

// What a byte of a sequence stands for. RNA has U where DNA has T.
pub table letter_of(byte: u8) -> Letter {
  'A' or 'a'               => :a
  'C' or 'c'               => :c
  'G' or 'g'               => :g
  'T' or 't' or 'U' or 'u' => :t
  else                     => :unknown
}

test "a base is read back from its symbol, in either case" {
  base = each(Base.all)
  expect letter_of(base.symbol).base == base
  expect letter_of(base.symbol.lower_ascii()).base == base
}
