// dogs FOLDER [--size N] [--grade GRADE] [--seed N]
// dogs FOLDER --page FILE
import cli
import io
import system
import ./board { Side }
import ./edition { Edition }
import ./lineup { GaveUp }
import ./maker
import ./puzzle_files { File, single_name }
import ./request { Fault, Request }
import ./solver { Grade }
import ./wording

// A seed that's picked at random is short enough to read off a printed page and type in again.
const random_seeds = 1_000_000

// Makes a Dogs Avoiding Eye Contact puzzle, and saves it and its key in FOLDER.
data Options {
  folder: cli.File,
  size: Side?,      // squares along each side (default: 8)
  grade: Grade?,    // how hard it is (default: medium)
  seed: u64?,       // the puzzle's number, to make it again (default: random)
  page: cli.File?,  // make a whole newsletter page, of the puzzles and dogs that FILE lists
}
  where page is none or (size is none and grade is none and seed is none),
    "--page can't be used with --size, --grade or --seed",
    size != 4 or grade != :hard, "a hard puzzle needs a --size of at least 5"

Options is cli.Cli {
  folder as "FOLDER",
  size as "--size N",
  grade as "--grade",
  seed as "--seed N",
  page as "--page FILE"
}

fn save(folder: Path, files: [File]) {
  io.make_folders(folder)
  for file in files { io.save("{folder}/{file.name}", file.contents) }
}

fn make_puzzle(folder: Path, side: Side, grade: Grade, seed: u64) -> u8 {
  puzzle = maker.make(side, grade, seed)
    else return io.report(1, "dogs: the search gave up on seed {seed}, so try another")

  files = puzzle_files.single(puzzle, seed)
  save(folder, files) catch e { return io.report(1, "dogs: {e}") }
  Console.print(wording.caption(puzzle, seed))
  Console.print(wording.grade_line(puzzle))
  for file in files { Console.print("Saved {file.name}") }
  0
}

// A page's names don't say what's on it, so a new page's answers and keys replace the old one's.
// There's no page while they change, and the lock keeps another run from saving one meanwhile.
fn save_edition(folder: Path, made: Edition) {
  io.make_folders(folder)
  _lock = io.Folder.open_to_edit(folder).lock()
  io.remove("{folder}/{made.page.name}")
  for file in made.companions { io.save("{folder}/{file.name}", file.contents) }
  io.save("{folder}/{made.page.name}", made.page.contents)
}

fn make_page(folder: Path, source: Path, name: Str) -> u8 {
  // Its keys would replace those of single puzzles. Some disks don't tell capitals apart.
  if name.lower_ascii() == single_name {
    return io.report(2, "dogs: single puzzles' files are called dogs, so give FILE another name")
  }

  text = io.read_text(source) catch e { return io.report(1, "dogs: {e}") }
  made = Edition.make(name, Request.read(text)) catch e {
    return match e {
      Fault(fault) => io.report(2, "dogs: {system.unquoted_line(fault.message())}")
      GaveUp(gave_up) =>
        io.report(1, "dogs: line {gave_up.order.line}: the search gave up, so try another number")
    }
  }

  save_edition(folder, made) catch e { return io.report(1, "dogs: {e}") }
  for line in made.summary { Console.print(line) }
  for file in made.companions { Console.print("Saved {file.name}") }
  Console.print("Saved {made.page.name}")
  0
}

fn main() -> u8 {
  options = cli.read<Options>("dogs") catch e { return cli.report(e) }
  folder = options.folder.path()
  if options.page is some(file) {
    return make_page(folder, file.path(), edition.name_of(file.setting().path_text()))
  }

  seed = options.seed else u64(Random.below(random_seeds))
  make_puzzle(folder, options.size else 8, options.grade else :medium, seed)
}
