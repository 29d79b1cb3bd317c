// Runs the real main on a simulated machine. The tests that do so are in the main_*.tests files.
import server/scenarios

pub fn with_tool(scene: fn()) {
  scenarios.run(main, autostart: false, files: [("taken", "")], scene)
}

pub fn file_count() -> Int {
  var count = 0
  scenarios.main_host().edit_disk(disk => { count = disk.files.size })
  count
}
