// Reads the files that the command line names. Each is read once, so it may be a pipe, even if it's
// both scanned and measured. A file that's only background is counted as it's read, and isn't kept.
import cli
import io
import printf
import ./background { Background, Census }
import ./command_line { Choice }
import ./dna { Base }
import ./fasta { Sequence }
import ./motif { Motif }
import ./motif_file
import ./syntax { SyntaxError }

pub data InputError { message: Text }

pub data SequenceFile { name: Text, sequences: List<Sequence> }

// The sequences to scan, and their background. `census` counts the letters that the background was
// measured from, if it was measured.
pub data Sample { files: List<SequenceFile>, census: Census, background: Background }

pub fn read_motifs(file: cli.File) -> List<Motif> {
  contents = io.reader(file.path()).read_all()
  motifs = motif_file.parse(contents) catch e { fail located(file.text(), e) }
  if motifs.is_empty() {
    fail InputError { message: "{printable(file.text())}: there are no motifs" }
  }

  motifs
}

pub fn read_sample(named: [cli.FileOrDash], choice: Choice) -> Sample {
  // Every file that's named is read and kept, in order.
  claim if succeeds {
    result.files.size == named.size
      and every at in 0..named.size { was_read(named[at], result.files[at]) }
  }

  // All of them are measured, unless a background was chosen.
  claim if succeeds {
    if choice.gc is some(share) {
      result.background == share.background()
    } else {
      Background.of(result.census) == result.background
        and (choice.is_made() or is_census_of(result.census, result.files))
    }
  }

  // If files were chosen, just those are measured, and they give every letter a chance.
  claim if succeeds and not choice.files.is_empty() {
    result.background.has_every_base()
      and any census_of_each(chosen, scanned, files) returned parts {
        identical(chosen, choice.files)
          and identical(scanned, named)
          and files == result.files
          and result.census.is_sum_of(parts)
      }
  }

  // Each file is read once, in its turn, and no other is.
  claim never uses files except [read_sequences, census_of_each]
  claim never uses Stdin except [read_sequences, census_of_each]
  claim before read_sequences(source) {
    read_sequences.calls.size < named.size and identical(source, named[read_sequences.calls.size])
  }

  claim before census_of_each(chosen, scanned, _) {
    identical(chosen, choice.files) and identical(scanned, named) and census_of_each never called
  }

  // However many files there are, they're refused only if one of them is, if the chosen ones give a
  // letter no chance, or if the scanned ones are to be measured and none has a base.
  claim if fails {
    read_sequences failed _
      or count_letters failed _
      or (not choice.files.is_empty() and any census_of_each returned parts { lack_a_pair(parts) })
      or (not choice.is_made()
        and read_sequences.calls.size == named.size
        and every read_sequences returned file { has_no_base(file) })
  }

  var files = List<SequenceFile>()
  for file in named {
    invariant every read_sequences returned contents { files.has(contents) }

    files.push(read_sequences(file))
  }

  if choice.gc is some(share) {
    return Sample { files, census: Census {}, background: share.background() }
  }

  if not choice.files.is_empty() {
    census = Census.sum_of(census_of_each(choice.files, named, files))
    if Background.of(census) is some(background) and background.has_every_base() {
      return Sample { files, census, background }
    }

    fail InputError { message: "the background gives some letter no chance" }
  }

  census = census_of(files)
  prove every file in files {
    every base: Base {
      0 <= count_in(file.sequences, base) <= letter_count(files, base)
    }
  }

  background = Background.of(census) else fail no_bases()
  Sample { files, census, background }
}

// Measures FASTA arguments that aren't to be scanned, so the sample has no files. Unlike a chosen
// background, they may give some letter no chance.
pub fn measure(named: [cli.FileOrDash]) -> Sample {
  // Every file that's named is counted, once, and no other is read.
  claim if succeeds {
    result.files.is_empty()
      and Background.of(result.census) == result.background
      and any census_of_each returned parts { result.census.is_sum_of(parts) }
  }

  claim never uses files except [census_of_each]
  claim never uses Stdin except [census_of_each]
  claim before census_of_each(chosen, scanned, _) {
    identical(chosen, named) and scanned.is_empty() and census_of_each never called
  }

  // They're refused only if one of them is, or if none has a base.
  claim if fails {
    count_letters failed _ or any census_of_each returned parts {
      every base: Base { parts.sum(part => part.bases[Int(base)]) == 0 }
    }
  }

  census = Census.sum_of(census_of_each(named, scanned: [], files: []))
  background = Background.of(census) else fail no_bases()
  Sample { files: [], census, background }
}

// A file that's scanned too isn't read again. `files` has what was read from those in `scanned`.
fn census_of_each(
  chosen: [cli.FileOrDash],
  scanned: [cli.FileOrDash],
  files: [SequenceFile],
) -> List<Census> {
  require scanned.size == files.size

  claim if succeeds {
    result.size == chosen.size
      and every at in 0..chosen.size { was_counted(chosen[at], result[at], scanned, files) }
  }

  // The files that aren't scanned are read, once each, and no other is.
  claim never uses files except [count_letters]
  claim never uses Stdin except [count_letters]
  claim before count_letters(source) { is_among(source, chosen) and not is_among(source, scanned) }
  claim if succeeds {
    count_letters.calls.size == chosen.count(file => not is_among(file, scanned))
  }

  claim if fails { count_letters failed _ }

  var places = Map<Text, Size>()
  for at, file in scanned {
    invariant every name, place in places { place < at and scanned[place].text() == name }
    invariant every earlier in 0..at { places.has(scanned[earlier].text()) }

    places[file.text()] = at
  }

  var parts = List<Census>()
  for done, file in chosen {
    invariant parts.size == done

    // Each earlier file has its own census, whether or not it's scanned too.
    invariant every at in 0..done { was_counted(chosen[at], parts[at], scanned, files) }
    invariant count_letters.calls.size
      == chosen[..done].count(earlier => not is_among(earlier, scanned))

    if places.get(file.text()) is some(at) {
      parts.push(census_of(files[at..at + 1]))
    } else {
      parts.push(count_letters(file))
    }
  }

  parts
}

spec fn is_among(file: cli.FileOrDash, named: [cli.FileOrDash]) -> Bool {
  any at in 0..named.size { named[at].text() == file.text() }
}

// Whether this is the census of what was read under that name, in either role.
spec fn was_counted(
  named: cli.FileOrDash,
  census: Census,
  scanned: [cli.FileOrDash],
  files: [SequenceFile],
) -> Bool {
  (any count_letters(source) returned counted { identical(source, named) and counted == census })
    or any at in 0..min(scanned.size, files.size) {
      scanned[at].text() == named.text() and is_census_of(census, files[at..at + 1])
    }
}

spec fn lack_a_pair(parts: [Census]) -> Bool {
  any base: Base {
    parts.sum(part => part.bases[Int(base)]) + parts.sum(part => part.bases[Int(base.complement)])
      == 0
  }
}

spec fn was_read(named: cli.FileOrDash, file: SequenceFile) -> Bool {
  any read_sequences(source) returned contents { identical(source, named) and contents == file }
}

// How many letters of all the files have this base, or are unknown if it's none.
spec fn letter_count(files: [SequenceFile], base: Base?) -> Int {
  files.sum(file => count_in(file.sequences, base))
}

spec fn count_in(sequences: [Sequence], base: Base?) -> Int {
  sequences.sum(sequence => sequence.letters.count(letter => letter.base == base))
}

spec fn has_no_base(file: SequenceFile) -> Bool {
  every base: Base { count_in(file.sequences, base) == 0 }
}

spec fn is_census_of(census: Census, files: [SequenceFile]) -> Bool {
  census.unknown == letter_count(files, none)
    and every base: Base { census.bases[Int(base)] == letter_count(files, base) }
}

fn census_of(files: [SequenceFile]) -> Census {
  claim is_census_of(result, files)

  var census = Census {}
  for at, file in files {
    invariant is_census_of(census, files[..at])

    for done, sequence in file.sequences {
      invariant census.unknown
        == letter_count(files[..at], none) + count_in(file.sequences[..done], none)
      invariant every base: Base {
        census.bases[Int(base)]
          == letter_count(files[..at], base) + count_in(file.sequences[..done], base)
      }

      census.add(sequence.letters)
    }
  }

  census
}

fn read_sequences(file: cli.FileOrDash) -> SequenceFile {
  var parser = fasta.Parser()
  read_fasta(file, edit parser)
  SequenceFile { name: printable(file.text()), sequences: parser.finish() }
}

fn count_letters(file: cli.FileOrDash) -> Census {
  var counter = fasta.Counter()
  read_fasta(file, edit counter)
  counter.census
}

fn read_fasta(file: cli.FileOrDash, edit reader: any fasta.Reader) {
  io.reader_or_stdin(file.path()).each_line(line => reader.add_line(line)) catch SyntaxError(e) {
    fail located(file.text(), e)
  }

  // This is what a pipe holds if its writer failed to start.
  if not reader.has_sequence() {
    fail InputError { message: "{printable(file.text())}: there are no sequences" }
  }
}

fn no_bases() -> InputError {
  InputError { message: "the sequences have no A, C, G or T to measure" }
}

fn located(file_name: Str, e: SyntaxError) -> InputError {
  InputError { message: "{printable(file_name)}:{e.line_number}: {e.message}" }
}

// A file's name as it's shown, so that a tab or a line end in it can't add a column or a line.
pub fn printable(file_name: Str) -> Text { printf.replace_control_chars(file_name) }
