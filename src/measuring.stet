// Finds a command's background, and measures the files that it comes from. A file that's scanned is
// measured from the sequences that were kept, so a pipe can have both roles. Any other is counted
// as it's read.
import cli
import ./background { Background, Census }
import ./command_line { Choice }
import ./dna { Base }
import ./fasta { Sequence }
import ./inputs { InputError, SequenceFile }

// The letters of some files, and the background that they give.
pub data Measurement { census: Census, background: Background }

// `scanned` is what was read from the FASTA arguments, if the command scans them.
pub fn find_background(
  choice: Choice,
  fasta: [cli.FileOrDash],
  scanned: [SequenceFile]? = none,
) -> Background {
  require if scanned is some(files) { files.size == fasta.size }

  // It comes from what was chosen, or else from all the FASTA arguments, and from nothing else.
  claim if succeeds {
    if choice.gc is some(share) {
      result == share.background()
    } else if not choice.files.is_empty() {
      measure_chosen returned result
    } else if scanned is some(files) {
      measure_scanned(files) returned result
    } else if fasta.is_empty() {
      result == Background.uniform()
    } else {
      any measure returned measurement { measurement.background == result }
    }
  }

  // Files are read only to measure those, and only once.
  claim never uses files except [measure_chosen, measure]
  claim never uses Stdin except [measure_chosen, measure]
  claim measure_chosen.calls.size + measure.calls.size <= 1
  claim before measure_chosen(chosen, named, files) {
    not chosen.is_empty()
      and identical(chosen, choice.files)
      and identical(named, fasta)
      and identical(files, scanned)
  }

  claim before measure(named) {
    not choice.is_made() and scanned is none and not named.is_empty() and identical(named, fasta)
  }

  claim before measure_scanned(files) { not choice.is_made() and scanned == files }
  claim if fails {
    measure_chosen failed _ or measure_scanned failed _ or measure failed _
  }

  if choice.gc is some(share) { return share.background() }
  if not choice.files.is_empty() { return measure_chosen(choice.files, fasta, scanned) }
  if scanned is some(files) { return measure_scanned(files) }
  if fasta.is_empty() { Background.uniform() } else { measure(fasta).background }
}

// Measures FASTA arguments that aren't scanned. They may give some letter no chance.
pub fn measure(fasta: [cli.FileOrDash]) -> Measurement {
  // Every file that's named is counted, once, and no other is read.
  claim if succeeds {
    Background.of(result.census) == result.background
      and any count_each returned parts { result.census.is_sum_of(parts) }
  }

  claim never uses files except [count_each]
  claim never uses Stdin except [count_each]
  claim before count_each(named) { identical(named, fasta) and count_each never called }

  // They're refused only if one of them is, or if none has a base.
  claim if fails {
    inputs.count_letters failed _ or any count_each returned parts {
      every base: Base { parts.sum(part => part.bases[Int(base)]) == 0 }
    }
  }

  census = Census.sum_of(count_each(fasta))
  Measurement { census, background: Background.of(census) else fail no_bases() }
}

// Measures FASTA arguments that were kept. They too may give some letter no chance.
fn measure_scanned(files: [SequenceFile]) -> Background {
  claim if succeeds {
    Background.of(census_of(files)) == result
  } else {
    every file in files { has_no_base(file) }
  }

  Background.of(census_of(files)) else fail no_bases()
}

fn no_bases() -> InputError {
  InputError { message: "the sequences have no A, C, G or T to measure" }
}

// Measures the files that were given to --background. Other sequences may be scanned under it, so
// it has to give every letter a chance.
fn measure_chosen(
  chosen: [cli.FileOrDash],
  fasta: [cli.FileOrDash],
  scanned: [SequenceFile]?,
) -> Background {
  require if scanned is some(files) { files.size == fasta.size }

  // Just those files are measured, once each.
  claim if succeeds {
    result.has_every_base()
      and ((any census_of_each returned parts { Background.of(Census.sum_of(parts)) == result })
        or any count_each returned parts { Background.of(Census.sum_of(parts)) == result })
  }

  claim never uses files except [census_of_each, count_each]
  claim never uses Stdin except [census_of_each, count_each]
  claim census_of_each.calls.size + count_each.calls.size <= 1
  claim before count_each(named) { scanned is none and identical(named, chosen) }
  claim before census_of_each(named, kept_names, kept) {
    identical(named, chosen)
      and identical(kept_names, fasta)
      and scanned is some(files)
      and kept == files
  }

  // They're refused only if one of them is, or if together they lack a base and its complement.
  claim if fails {
    inputs.count_letters failed _
      or (any census_of_each returned parts { lack_a_pair(parts) })
      or any count_each returned parts { lack_a_pair(parts) }
  }

  parts = if scanned is some(files) {
    census_of_each(chosen, fasta, files)
  } else {
    count_each(chosen)
  }

  if Background.of(Census.sum_of(parts)) is some(background) and background.has_every_base() {
    return background
  }

  fail InputError { message: "the background gives some letter no chance" }
}

fn count_each(named: [cli.FileOrDash]) -> List<Census> {
  claim if succeeds {
    result.size == named.size
      and inputs.count_letters.calls.size == named.size
      and every at in 0..named.size { was_counted(named[at], result[at]) }
  }

  claim never uses files except [inputs.count_letters]
  claim never uses Stdin except [inputs.count_letters]
  claim before inputs.count_letters(source) { is_among(source, named) }
  claim if fails { inputs.count_letters failed _ }

  var parts = List<Census>()
  for file in named { parts.push(inputs.count_letters(file)) }
  parts
}

// A file that's scanned too isn't read again. `files` has what was read from those in `scanned`.
fn census_of_each(
  chosen: [cli.FileOrDash],
  scanned: [cli.FileOrDash],
  files: [SequenceFile],
) -> List<Census> {
  require scanned.size == files.size

  claim if succeeds {
    result.size == chosen.size
      and every at in 0..chosen.size { was_measured(chosen[at], result[at], scanned, files) }
  }

  // The files that aren't scanned are read, once each, and no other is.
  claim never uses files except [inputs.count_letters]
  claim never uses Stdin except [inputs.count_letters]
  claim before inputs.count_letters(source) {
    is_among(source, chosen) and not is_among(source, scanned)
  }

  claim if succeeds {
    inputs.count_letters.calls.size == chosen.count(file => not is_among(file, scanned))
  }

  claim if fails { inputs.count_letters failed _ }

  var places = Map<Text, Size>()
  for at, file in scanned {
    invariant every name, place in places { place < at and scanned[place].text() == name }
    invariant every earlier in 0..at { places.has(scanned[earlier].text()) }

    places[file.text()] = at
  }

  var parts = List<Census>()
  for done, file in chosen {
    invariant parts.size == done

    // Each earlier file has its own census, whether or not it's scanned too.
    invariant every at in 0..done { was_measured(chosen[at], parts[at], scanned, files) }
    invariant inputs.count_letters.calls.size
      == chosen[..done].count(earlier => not is_among(earlier, scanned))

    if places.get(file.text()) is some(at) {
      parts.push(census_of(files[at..at + 1]))
    } else {
      parts.push(inputs.count_letters(file))
    }
  }

  parts
}

spec fn is_among(file: cli.FileOrDash, named: [cli.FileOrDash]) -> Bool {
  any at in 0..named.size { named[at].text() == file.text() }
}

spec fn was_counted(named: cli.FileOrDash, census: Census) -> Bool {
  any inputs.count_letters(source) returned counted {
    identical(source, named) and counted == census
  }
}

// Whether this is the census of what was read under that name, in either role.
spec fn was_measured(
  named: cli.FileOrDash,
  census: Census,
  scanned: [cli.FileOrDash],
  files: [SequenceFile],
) -> Bool {
  was_counted(named, census) or any at in 0..min(scanned.size, files.size) {
    scanned[at].text() == named.text() and is_census_of(census, files[at..at + 1])
  }
}

spec fn lack_a_pair(parts: [Census]) -> Bool {
  any base: Base {
    parts.sum(part => part.bases[Int(base)]) + parts.sum(part => part.bases[Int(base.complement)])
      == 0
  }
}

// How many letters of all the files have this base, or are unknown if it's none.
spec fn letter_count(files: [SequenceFile], base: Base?) -> Int {
  files.sum(file => count_in(file.sequences, base))
}

spec fn count_in(sequences: [Sequence], base: Base?) -> Int {
  sequences.sum(sequence => sequence.letters.count(letter => letter.base == base))
}

spec fn has_no_base(file: SequenceFile) -> Bool {
  every base: Base { count_in(file.sequences, base) == 0 }
}

spec fn is_census_of(census: Census, files: [SequenceFile]) -> Bool {
  census.unknown == letter_count(files, none)
    and every base: Base { census.bases[Int(base)] == letter_count(files, base) }
}

fn census_of(files: [SequenceFile]) -> Census {
  claim is_census_of(result, files)

  var census = Census {}
  for at, file in files {
    invariant is_census_of(census, files[..at])

    for done, sequence in file.sequences {
      invariant census.unknown
        == letter_count(files[..at], none) + count_in(file.sequences[..done], none)
      invariant every base: Base {
        census.bases[Int(base)]
          == letter_count(files[..at], base) + count_in(file.sequences[..done], base)
      }

      census.add(sequence.letters)
    }
  }

  census
}
