// Runs the real main on a simulated machine. The tests that do so are in the main_*.tests files.
import server/scenarios

pub fn with_tool(scene: fn()) {
  scenarios.run(main, autostart: false, files: [("taken", "")], scene)
}

pub fn file_count() -> Int {
  var count = 0
  scenarios.main_host().edit_disk(disk => { count = disk.files.size })
  count
}

// These are the tests' own copies of the sentences, so that a slip in the program's would show.
pub fn grade_sentence(grade: Grade, steps: Int) -> Text {
  needs = match grade {
    :easy => "each looks at just one yard, row or column"
    :medium => "at least one asks where a dog would crowd out another"
    :hard => "at least one looks at several yards, rows or columns together"
  }

  "Grade: {grade.name}. It takes {steps} steps, and {needs}."
}
