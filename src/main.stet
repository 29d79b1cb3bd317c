// dogs FOLDER [--size N] [--grade GRADE] [--seed N]
import cli
import io
import ./board { Side }
import ./maker
import ./pages
import ./puzzle { Puzzle }
import ./solver { Grade }
import ./wording

// A seed that's picked at random is short enough to read off a printed page and type in again.
const random_seeds = 1_000_000

// Makes a Dogs Avoiding Eye Contact puzzle, and saves it and its key in FOLDER.
data Options {
  folder: cli.File,
  size: Side = 8,          // squares along each side
  grade: Grade = :medium,  // how hard it is
  seed: u64?,              // the puzzle's number, to make it again (default: random)
} where size > 4 or grade != :hard, "a hard puzzle needs a --size of at least 5"

Options is cli.Cli {
  folder as "FOLDER", size as "--size N", grade as "--grade", seed as "--seed N"
}

// The names say which puzzle the files are for, so one puzzle can't end up with another's key.
fn save(folder: Path, puzzle: Puzzle, seed: u64) -> List<Text> {
  side = puzzle.board.side
  stem = "dogs-{side}x{side}-{puzzle.grade.name}-{seed}"
  caption = wording.caption(puzzle, seed)
  files: List<(Text, Text)> = [
    ("{stem}-key.txt", wording.key_text(puzzle, seed)),
    ("{stem}-key.svg", pages.key_page(puzzle, caption)),
    // This is last, so that a puzzle is never left without its key.
    ("{stem}-puzzle.svg", pages.puzzle_page(puzzle.board, caption)),
  ]
  io.make_folders(folder)
  for (name, contents) in files { io.save("{folder}/{name}", contents) }
  files.map(((name, _)) => name)
}

fn main() -> u8 {
  options = cli.read<Options>("dogs") catch e { return cli.report(e) }
  seed = options.seed else u64(Random.below(random_seeds))
  puzzle = maker.make(options.size, options.grade, seed)
    else return io.report(1, "dogs: the search gave up on seed {seed}, so try another")

  names = save(options.folder.path(), puzzle, seed) catch e { return io.report(1, "dogs: {e}") }
  Console.print(wording.caption(puzzle, seed))
  Console.print(wording.grade_line(puzzle))
  for name in names { Console.print("Saved {name}") }
  0
}
