// What's left in the folder when files are replaced, a save fails or two runs share it.
import server/scenarios { check_concurrent, read_file, run_command, write_file }
import ./key_picture
import ./lineup
import ./main { file_count, with_tool }
import ./newsletter
import ./puzzle_picture
import ./request { Request }
import ./samples { puzzle_of }
import ./wording

const small_puzzle_command = "out --size 4 --grade easy --seed 1"

// Returns what's saved for `small_puzzle_command`: the two keys, and then the puzzle.
fn small_files_saved() -> List<Text?> {
  ["key.txt", "key.svg", "puzzle.svg"].map(ending => read_file("out/dogs-4x4-easy-1-{ending}"))
}

fn small_files_whole() -> List<Text?> {
  puzzle = puzzle_of(4, :easy, 1)
  caption = "4 by 4, easy, no. 1"
  [
    wording.key_text(puzzle, 1),
    key_picture.svg(puzzle, caption),
    puzzle_picture.svg(puzzle.board, caption),
  ]
}

// Both pages are called may, and both have the 4 by 4 puzzle, with another dog in its keys.
const old_page_command = "out --page old/may.txt"
const new_page_command = "out --page new/may.txt"

fn write_both_requests() {
  write_file("old/may.txt", "puzzle: 4 easy 1\ndog: Bella")
  write_file("new/may.txt", "puzzle: 5 easy 1\npuzzle: 4 easy 1\ndog: Buddy")
}

// Runs the command, and returns each file that it says it saved, of which the page is the last.
fn saved_by(command: Str) -> List<(Text, Text)> {
  result = run_command(command)
  expect result.exit_code == 0
  result.stdout.lines().filter_map(line => {
    path = "out/{try line.strip_prefix("Saved ")}"
    (path, read_file(path) else panic("{path} wasn't saved"))
  })
}

fn are_all_there(files: [(Text, Text)]) -> Bool {
  files.all(((path, contents)) => read_file(path) == contents)
}

test "running the same options again replaces that puzzle's files" with scenarios {
  with_tool(() => {
    write_file("out/dogs-4x4-easy-1-{each("key.txt", "key.svg", "puzzle.svg")}", "scribbles")
    expect run_command(small_puzzle_command).exit_code == 0
    expect small_files_saved() == small_files_whole()
  })
}

test "a folder that can't be made is reported" with scenarios {
  with_tool(() => {
    result = run_command("taken --size 4")
    expect result.exit_code == 1 and result.stdout == "" and result.stderr.contains("taken")
  })
}

test "a puzzle isn't saved if its key can't be" with scenarios {
  with_tool(() => {
    write_file("out/dogs-4x4-easy-1-key.{each("txt", "svg")}/in-the-way", "")
    expect run_command("out --size 4 --grade easy --seed 1").exit_code == 1
    expect read_file("out/dogs-4x4-easy-1-puzzle.svg") is none
  })
}

test "after a kill, a power cut or a disk fault, a puzzle is never there without its keys"
    with scenarios {
  whole = small_files_whole()
  with_tool(() => {
    result = simulate(() => run_command(small_puzzle_command))
    saved = small_files_saved()
    for at, file in saved { expect file is none or file == whole[at] }
    if result.exit_code == 0 or saved[2] is not none { expect saved == whole }
  })
}

test "two runs can share a folder" with scenarios {
  with_tool(
    () => check_concurrent(small_puzzle_command, "out --size 4 --grade easy --seed {each(1, 2)}")
  )
}

test "a page is saved in a folder however it's spelled, as a single puzzle is" with scenarios {
  folder = each("out/.", "out/./", "out//.", "out/./.", "./out/", "out/../out/.", "out/in/..")
  with_tool(() => {
    write_file("april.txt", "puzzle: 6 easy 42\ndog: Bella, beagle, loves laps\ndog: Buddy\n")
    if folder.contains("..") { write_file("out/in/other", "") }
    result = run_command("{folder} --page april.txt")
    expect result.exit_code == 0 and read_file("out/april-page.svg") is not none
    expect result == run_command("plain --page april.txt")
    expect run_command("{folder} --size 4 --grade easy --seed 1").exit_code == 0
    expect small_files_saved() == small_files_whole()
  })
}

test "last issue's answer is on the page, and leaves the keys and the strip as they were"
    with scenarios {
  text = "puzzle: 6 easy 42\npuzzle: 5 hard 1\ndog: Bella, beagle\n"
  asked = Request.read(text)
  grids = asked.orders.map(order => newsletter.Grid {
    board: puzzle_of(order.side, order.grade, order.seed).board,
    caption: "{order.side} by {order.side}, {order.grade.name}, no. {order.seed}",
  })

  last = lineup.Entry {
    order: request.Order { line: 1, side: 8, grade: :hard, seed: 7 },
    puzzle: puzzle_of(8, :hard, 7),
  }

  with_tool(() => {
    write_file("old/may.txt", text)
    write_file("new/may.txt", "last: 8 hard 7\n{text}")
    var expected = saved_by(old_page_command)
    count = file_count()
    expected[expected.size - 1].1 = newsletter.page(:a4, grids, asked.dogs, last)
    expect saved_by(new_page_command) == expected and file_count() == count
  })
}

test "a file that's refused leaves the old page as it was" with scenarios {
  with_tool(() => {
    write_both_requests()
    old_files = saved_by(old_page_command)
    write_file("new/may.txt", "puzzle: 4 easy 1\npuzzle: 4 easy 1")
    expect run_command(new_page_command).exit_code == 2 and are_all_there(old_files)
  })
}

test "if a key or the answers can't be replaced, the old page isn't left with the wrong ones"
    with scenarios {
  blocked = "out/may-{each("5x5-easy-1-key.txt", "4x4-easy-1-key.svg", "answers.svg")}"
  with_tool(() => {
    write_both_requests()
    _ = saved_by(old_page_command)
    if read_file(blocked) is not none { scenarios.remove_file(blocked) }
    write_file("{blocked}/in-the-way", "")
    result = run_command(new_page_command)
    expect result.exit_code == 1 and result.stdout == "" and result.stderr.contains(blocked)
    expect read_file("out/may-page.svg") is none
  })
}

test "after a kill, a power cut or a disk fault, a page has its own answers and keys"
    with scenarios {
  set_time_limit(120s)
  with_tool(() => {
    write_both_requests()
    new_files = saved_by(new_page_command)
    for (path, _) in new_files { scenarios.remove_file(path) }
    old_files = saved_by(old_page_command)

    result = simulate(() => run_command(new_page_command))
    if result.exit_code == 0 { expect are_all_there(new_files) }
    expect read_file("out/may-page.svg") is none
      or are_all_there(old_files)
      or are_all_there(new_files)
  })
}

test "two runs that save the same page take turns, however each spells the folder" with scenarios {
  set_time_limit(120s)
  with_tool(() => {
    write_both_requests()
    check_concurrent(old_page_command, "{each("out", "out/.")} --page new/may.txt")
  })
}
