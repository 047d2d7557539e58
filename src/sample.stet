// What `scan` and `tally` work on.
import cli
import ./background { Background }
import ./command_line { Choice }
import ./inputs { SequenceFile }
import ./measuring

// The sequences to scan, and the background to judge them by.
pub data Sample { files: List<SequenceFile>, background: Background }

pub fn read_sample(fasta: [cli.FileOrDash], choice: Choice) -> Sample {
  claim if succeeds {
    inputs.read_files returned result.files and measuring.find_background returned result.background
  }

  // The files are read once, and what was read is passed on, so that it isn't read again.
  claim never uses files except [inputs.read_files, measuring.find_background]
  claim never uses Stdin except [inputs.read_files, measuring.find_background]
  claim before inputs.read_files(named) {
    identical(named, fasta) and inputs.read_files never called
  }

  claim before measuring.find_background(chosen, named, scanned) {
    identical(chosen, choice)
      and identical(named, fasta)
      and scanned is some(files)
      and (any inputs.read_files returned contents { contents == files })
      and measuring.find_background never called
  }

  claim if fails {
    inputs.read_files failed _ or measuring.find_background failed _
  }

  files = inputs.read_files(fasta)
  background = measuring.find_background(choice, fasta, files)
  Sample { files, background }
}
