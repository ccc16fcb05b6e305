// What's the same for every command. The tests of each one are in commands/.
import server/scenarios { start_command }
import ./commands/scenes { with_example }

// Runs the scene on a simulated machine that has main installed, and a folder for the catalog.
pub fn with_machine(scene: fn()) {
  scenarios.run(main, autostart: false, files: [("catalog/notes.txt", "")], scene)
}

test "output that's lost to a closed pipe exits with 3, quietly" with scenarios {
  command = each("check", "check --json", "expand", "plan", "plan --revised")
  with_example(() => {
    tool = start_command("{command} catalog order.csv")
    tool.close_output()
    expect tool.wait_for_exit(10s) == 3
    expect tool.stderr() == ""
  })
}
