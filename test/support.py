"""What the scripts share: writing their inputs, and running the built program. Each script works out
its own expected answers."""
import os
import subprocess

# A table is a list of columns, each with a score for every base. Each of these is named for its
# best word.
C = [{"A": 0, "C": 1, "G": 0, "T": 0}]
TG = [{"A": 0, "C": 0, "G": 0, "T": 3}, {"A": 0, "C": 0, "G": 2, "T": 0}]


def write_motifs(path, **tables):
    with open(path, "w") as file:
        for name, columns in tables.items():
            print(f">{name}", file=file)
            for base in "ACGT":
                print(base, *(column[base] for column in columns), file=file)


def write_fasta(path, **sequences):
    with open(path, "w") as file:
        for name, letters in sequences.items():
            lines = (letters[at : at + 60] for at in range(0, len(letters), 60))
            print(f">{name}", *lines, sep="\n", file=file)


def run(*args, **options):
    """Runs the program, which has to succeed. The options are those of subprocess.run."""
    command = [os.environ["PROGRAM"], *args]
    return subprocess.run(command, capture_output=True, text=True, check=True, **options)


def rows_of(outcome):
    """The cells of each row that was printed, without the header."""
    return [line.split("\t") for line in outcome.stdout.splitlines()[1:]]
