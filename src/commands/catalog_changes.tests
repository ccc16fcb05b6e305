// What each command does if its catalog is replaced while it runs.
import file_details
import io
import sim
import server/scenarios { CommandResult, run_command, write_file }
import ../catalog_files
import ../example
import ./scenes { add_line, example_report, with_example, write_order }

// Writes the example's catalog with another cavity for SOLE-9, and another least gap in it.
fn write_version(folder: Str, cavity: Str, least_gap: Str) {
  for (name, bytes) in example.catalog_files_by_name {
    text = bytes.utf8_lossy()
      .replace("cavity_length,279.5", "cavity_length,{cavity}")
      .replace("last,length,0,6", "last,length,{least_gap},6")
    write_file("{folder}/{name}", text)
  }
}

// US 9.5 fits in neither version, but would with the old dimensions and the new fits.
fn with_two_versions(scene: fn()) {
  with_example(() => {
    write_version("old", "281.0", "1")
    write_version("new", "279.5", "-1")
    write_order(["Trail,Porto,US,9.5,D,100"])
    scene()
  })
}

fn switch_link(link: Str, to: Str) {
  here = io.Folder.open_to_edit(".")
  here.remove(link)
  file_details.make_symlink_below(here, link, to)
}

const catalog_changed = CommandResult {
  exit_code: 2,
  stderr: "shoeparts: current: the catalog changed while it was being read\n",
}

// Makes the change before each of the command's file operations in turn, and returns each outcome.
fn outcomes_during(command: Str, reset: fn(), change: concurrent fn()) -> List<CommandResult> {
  var outcomes = List<CommandResult>()
  loop {
    reset()
    (outcome, changed) =
      sim.pause_at_file_operation(outcomes.size + 1, 1m, () => run_command(command), _ => change())
    outcomes.push(outcome)
    if changed is none { return outcomes }
  }
}

test "a link that's switched during a check never passes a shoe that fails in both" with scenarios {
  with_two_versions(() => {
    for outcome in outcomes_during(
      "check current order.csv",
      () => switch_link("current", "old"),
      () => switch_link("current", "new"),
    ) {
      expect outcome == catalog_changed or outcome.stdout.ends_with("Affected: 100 of 100 pairs\n")
    }
  })
}

type Replacement = link | inner_link | folder | saved_files | rewritten_files

// Makes "current" hold the catalog that's in another folder, in one of the ways that people do.
fn install(version: Str, way: Replacement) {
  source: Path = "./{version}"
  match way {
    :link => switch_link("current", version)
    :inner_link => {
      if not io.exists("current/{version}") { copy_catalog(source, "current/{version}") }
      switch_link("current/data", version)
    }
    :folder => {
      copy_catalog(source, "next")
      io.remove_tree("current")
      io.rename("next", "current")
    }
    :saved_files => copy_catalog(source, "current")
    :rewritten_files => for name in catalog_files.file_names {
      write_file("current/{name}", io.read("{source}/{name}"))
    }
  }
}

fn copy_catalog(from: Path, to: Path) {
  io.make_folders(to)
  for name in catalog_files.file_names { io.copy_file("{from}/{name}", "{to}/{name}") }
}

test "however a catalog is replaced, a command answers from one version or says so" with scenarios {
  (command, way) = (each("check", "expand", "plan"), each(Replacement.all))
  with_two_versions(() => {
    // These make a mix of the two that can't be read, and others that each command would show.
    add_line("new/parts.csv", "HEEL,MOLD-H,")
    add_line("new/dimensions.csv", "HEEL,height,20")
    add_line("new/parts_lists.csv", "Trail,shank,9.5,9.5,D,HEEL")
    add_line("new/factories.csv", "Leon,MOLD-10;LAST-10-D")
    write_order(["Trail,Porto,US,9.5,D,100", "Trail,Leon,US,10,D,7"])
    if way is :inner_link {
      io.make_folders("current")
      for name in catalog_files.file_names { switch_link("current/{name}", "data/{name}") }
    }

    answers = ["old", "new"].map(version => run_command("{command} {version} order.csv"))
    expect answers[0] != answers[1] and answers.all(answer => answer.stderr == "")
    outcomes = outcomes_during(
      "{command} current order.csv",
      () => install("old", way),
      () => install("new", way),
    )
    for outcome in outcomes { expect outcome == catalog_changed or answers.has(outcome) }

    // A change that comes before the run, or after it, is no reason to refuse.
    expect outcomes.first() == answers[1] and outcomes.last() == answers[0]
  })
}

test "a change to another file in the catalog's folder isn't a change of catalog" with scenarios {
  with_example(() => {
    for outcome in outcomes_during(
      "check catalog order.csv",
      () => io.remove("catalog/notes.txt"),
      () => io.save("catalog/notes.txt", "new"),
    ) {
      expect outcome == CommandResult { exit_code: 1, stdout: example_report.utf8_lossy() }
    }
  })
}
