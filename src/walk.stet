// Scans a sequence a block of windows at a time, so that its matches needn't fit in memory.
import ./dna { Letter }
import ./motif { Column }
import ./scan { Match }

pub const block_size = 1 << 16

// How many matches were found, and how many windows were scored and skipped.
pub data Totals { matches: Size = 0, scored: Size = 0, skipped: Size = 0 }

pub fn Totals.add(edit self, other: Totals) {
  @matches += other.matches
  @scored += other.scored
  @skipped += other.skipped
}

// A scan that has covered the first `done` windows of a sequence, and has their totals.
pub type Walk {
  pub readonly columns: [Column],
  pub readonly cutoff: Int?,
  pub readonly letters: [Letter],
  pub readonly done: Size,
  pub readonly totals: Totals,
}
  claim motif.is_summable(@columns) and @done <= scan.window_count(@columns, @letters)
  claim @totals.matches == scan.hits_before(@columns, @cutoff, @letters, @done).size
  claim @totals.skipped
    == range_list(0, @done).count(start => scan.is_skipped(@columns, @letters, start))
  claim @totals.scored + @totals.skipped == @done

pub fn Walk.new(columns: [Column], cutoff: Int?, letters: [Letter]) -> Walk {
  proved require motif.is_summable(columns)

  Walk { columns, cutoff, letters, done: 0, totals: Totals {} }
}

pub fn Walk.is_finished(self) -> Bool { @done == scan.window_count(@columns, @letters) }

// Scans the next block, and returns its matches.
pub fn Walk.next_block(edit self) -> List<Match> {
  claim scan.hits_before(@columns, @cutoff, @letters, old @done) + result.map(found => found.hit())
    == scan.hits_before(@columns, @cutoff, @letters, @done)

  end = min(@done + block_size, scan.window_count(@columns, @letters))
  findings = scan.find_matches(@columns, @cutoff, @letters, @done, end)
  @totals.add(Totals {
    matches: findings.matches.size,
    scored: findings.scored,
    skipped: findings.skipped,
  })

  @done = end
  findings.matches
}
