// Names and fills one puzzle's files. The names say which puzzle they're for, so one puzzle can't
// end up with another's key.
import ./key_picture
import ./puzzle { Puzzle }
import ./puzzle_picture
import ./wording { Cast }

// The files of a puzzle that's made alone start with this.
pub const single_name = "dogs"

pub data File { name: Text, contents: Text }

// Returns the files of a puzzle that's made alone, in the order to save them. The puzzle is last,
// so that it's never left without its keys.
pub fn single(puzzle: Puzzle, seed: u64) -> List<File> {
  picture = File {
    name: "{stem(single_name, puzzle, seed)}-puzzle.svg",
    contents: puzzle_picture.svg(puzzle.board, wording.caption(puzzle, seed)),
  }

  keys(single_name, puzzle, seed, :invented) + [picture]
}

// Returns the key as text and as a picture. Each file's name starts with `name`.
pub fn keys(name: Str, puzzle: Puzzle, seed: u64, cast: Cast) -> List<File> {
  start = stem(name, puzzle, seed)
  caption = wording.caption(puzzle, seed)
  [
    File { name: "{start}-key.txt", contents: wording.key_text(puzzle, seed, cast) },
    File { name: "{start}-key.svg", contents: key_picture.svg(puzzle, caption, cast) },
  ]
}

fn stem(name: Str, puzzle: Puzzle, seed: u64) -> Text {
  "{name}-{wording.file_label(puzzle, seed)}"
}
