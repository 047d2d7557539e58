// AAA scores 2.
const aac: List<Column> = [[1, 0, 0, 0], [1, 0, 0, 0], [0, 1, 0, 0]]

test "no window is lost or repeated where two blocks meet" {
  windows = block_size + each(-1, 0, 1)
  letters = List.filled(windows + 2, Letter.a)
  var walk = Walk(aac, 2, letters), starts = List<Int>()
  while not walk.is_finished() {
    for found in walk.next_block() { starts.push(found.start) }
  }

  expect starts == List.filled_by(windows, start => start)
  expect walk.totals == Totals { matches: windows, scored: windows }
}
