// Few scores, so that ties are common.
type SmallScore = Int where -3 <= it <= 3
type SmallTable = List<[SmallScore; 4]> where it.size <= 4

// The score and the weight of every word, one by one.
fn list_words(columns: [Column], weights: [u8; 4]) -> List<(Int, Int)> {
  List.filled_by(Int(4).pow(columns.size), number => {
    var digits = number, score = 0, weight = 1
    for column in columns {
      score += column[digits % 4]
      weight *= weights[digits % 4]
      digits /= 4
    }

    (score, weight)
  })
}

fn nat(number: Int) -> Nat { Nat.from_u64(u64(number)) }

test "the distribution is the one that listing the words gives" (
  scores: SmallTable,
  weights: [u8; 4],
) {
  columns: List<Column> = scores.map(column => [column[0], column[1], column[2], column[3]])
  words = list_words(columns, weights)
  attainable = Set.of(words.map(word => word.0)).keys().sorted().reversed()
  levels = attainable.map(score => Level {
    score,
    weight: nat(words.filter(word => word.0 == score).sum(word => word.1)),
    tail: nat(words.filter(word => word.0 >= score).sum(word => word.1)),
  })

  expect Distribution.of(columns, [weights[0], weights[1], weights[2], weights[3]])
    == Distribution { levels, total: nat(words.sum(word => word.1)) }
}

test "counts beyond 64 bits are exact" {
  // A word scores its number of As and Cs, so 2^100 * C(100, 50) words score 50.
  column: Column = [1, 1, 0, 0]
  counts = Distribution.of(List.filled(100, column), unit_weights)
  expect counts.total == nat(4).pow(100)
  expect counts.levels[50].score == 50
  expect counts.levels[50].weight.shr(100).decimal() == "100891344545564193334812497256"
}

test "scores that are far apart take no more room" {
  counts = Distribution.of([[Int.max_value(), 0, 0, Int.min_value()]], unit_weights)
  expect counts.levels.map(level => level.score) == [Int.max_value(), 0, Int.min_value()]
}
