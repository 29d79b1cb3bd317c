// All that's saved for one newsletter page.
import ./key_prose
import ./lineup { Lineup }
import ./newsletter { Grid }
import ./puzzle_files { File }
import ./request { Fault, Request }
import ./strip
import ./wording { Cast }

// `companions` are the page's keys and then its answers. `summary` is the lines to print.
pub data Edition { companions: List<File>, page: File, summary: List<Text> }

// Each file's name starts with `name`.
pub fn Edition.make(name: Str, request: Request) -> Edition {
  if request.dogs.first_where(dog => not key_prose.has_room_for(dog.name)) is some(dog) {
    fail Fault { line: dog.line, problem: "this name is too wide for the keys" }
  }

  made = Lineup.make(request.orders, request.last)
  entries = made.entries
  grids = entries.map(entry => Grid { board: entry.puzzle.board, caption: entry.caption() })
  page = File {
    name: "{name}-page.svg",
    contents: newsletter.page(request.paper, grids, request.dogs, made.last),
  }

  cast: Cast = :listed(request.dogs.map(dog => dog.name))
  var companions = List<File>(), summary = List<Text>()
  for entry in entries {
    companions += puzzle_files.keys(name, entry.puzzle, entry.order.seed, cast)
    summary.push(entry.caption())
    summary.push(wording.grade_line(entry.puzzle))
  }

  companions.push(File { name: "{name}-answers.svg", contents: strip.answers(entries) })
  if made.last is some(entry) { summary.push("Last issue: {entry.caption()}") }
  for yard, dog in request.dogs { summary.push("Yard {wording.yard_letter(yard)}: {dog.name}") }
  Edition { companions, page, summary }
}

// Returns a file's name without its folders or its last extension.
pub fn name_of(path: Str) -> Str {
  file = path.cut_last('/').1 else path
  stem = file.cut_last('.').0
  if stem.is_empty() { file } else { stem }
}

expect ["may", "a.b/may", "/a/2027.04.txt", "a/.may"].map(path => "{name_of(path)}")
  == ["may", "may", "2027.04", ".may"]
