// The command line. Only this module prints, and only it and versions.stet read files.
import cli
import io
import json
import system
import ./catalog { Catalog }
import ./expansion
import ./order_file { OrderCells }
import ./orders { Order }
import ./plan
import ./report
import ./revision
import ./room_file { Room }
import ./sheets { BadInput, Sheet }
import ./versions { CatalogChanged }

// Checks that every ordered size and width of a shoe can be built.
data Options { command: Command }

type Command =
  // report the pairs that can't be built, and why
  | check(catalog: cli.File, order: cli.File, CheckOptions)
  | expand(catalog: cli.File, order: cli.File)  // list the parts of each ordered shoe, as CSV
  // say where to move pairs, and which tools to get
  | plan(catalog: cli.File, order: cli.File, PlanOptions)

data CheckOptions {
  json: Bool,  // print the report as JSON
}

data PlanOptions {
  room: cli.File?,  // a CSV file of how many moved pairs each factory can take in
  revised: Bool,    // print only the order after the moves, as CSV
}

Options is cli.Cli { command as "COMMAND" }
CheckOptions is cli.Cli
PlanOptions is cli.Cli

table Exit       | code: u8 {
  success        | 0
  pairs_affected | 1
  bad_input      | 2
  output_lost    | 3
}

// The order's cells are only kept for `--revised`, so that the other commands don't pay for them.
data Inputs { catalog: Catalog, order: Order, cells: OrderCells? = none }

// What to print, and how to exit once it's printed.
data Answer { output: Text, exit: Exit }

fn read_inputs(catalog_folder: cli.File, file: cli.File, keeps_cells: Bool = false) -> Inputs {
  claim if succeeds { (result.cells is not none) == keeps_cells }

  catalog = versions.read_catalog(catalog_folder.path())
  sheet = read_sheet(file)
  if not keeps_cells { return Inputs { catalog, order: order_file.read(sheet) } }
  (order, cells) = order_file.read_with_cells(sheet)
  Inputs { catalog, order, cells }
}

fn read_room(file: cli.File?, catalog: Catalog) -> Room? {
  room_file.read(read_sheet(try file), catalog)
}

fn read_sheet(file: cli.File) -> Sheet {
  Sheet { name: file.text(), text: io.read_text(file.path()) }
}

spec fn is_report(output: Str, inputs: Inputs, options: CheckOptions) -> Bool {
  found = report.of(inputs.catalog, inputs.order)
  if options.json { json.means(output, found) } else { output == found.as_text() }
}

fn check(inputs: Inputs, options: CheckOptions) -> Answer {
  claim result.exit
    == if inputs.order.can_be_built(inputs.catalog) { :success } else { :pairs_affected }
  claim is_report(result.output, inputs, options)

  found = report.of(inputs.catalog, inputs.order)
  Answer {
    output: if options.json { found.as_json() } else { found.as_text() },
    exit: if found.affected_pairs == 0 { :success } else { :pairs_affected },
  }
}

spec fn is_plan(output: Str, inputs: Inputs, room: Room?) -> Bool {
  made = plan.of(inputs.catalog, inputs.order, room)
  output
    == if inputs.cells is some(cells) { revision.as_csv(cells, made.shoes) } else { made.as_text() }
}

// Gives the revised order if the order's cells were kept, and otherwise the plan's text.
fn make_plan(inputs: Inputs, room: Room?) -> Answer {
  spec is_complete = plan.of(inputs.catalog, inputs.order, room).can_be_built(inputs.catalog)
  claim result.exit == if is_complete { :success } else { :pairs_affected }
  claim is_plan(result.output, inputs, room)

  made = plan.of(inputs.catalog, inputs.order, room)
  output = if inputs.cells is some(cells) {
    revision.as_csv(cells, made.shoes)
  } else {
    made.as_text()
  }

  Answer { output, exit: if made.is_complete() { :success } else { :pairs_affected } }
}

fn run(command: Command) -> Answer {
  match command {
    :check(catalog_folder, order_path, options) =>
      check(read_inputs(catalog_folder, order_path), options)
    :expand(catalog_folder, order_path) => {
      inputs = read_inputs(catalog_folder, order_path)
      Answer { output: expansion.as_csv(inputs.catalog, inputs.order), exit: :success }
    }
    :plan(catalog_folder, order_path, options) => {
      inputs = read_inputs(catalog_folder, order_path, keeps_cells: options.revised)
      make_plan(inputs, read_room(options.room, inputs.catalog))
    }
  }
}

fn complain(exit: Exit, message: Str) -> u8 {
  io.report(exit.code, "shoeparts: {system.unquoted_line(message)}")
}

spec fn is_answer(output: Str, command: Command, inputs: Inputs) -> Bool {
  match command {
    :check(_, _, options) => is_report(output, inputs, options)
    :expand(_, _) => output == expansion.as_csv(inputs.catalog, inputs.order)
    :plan(_, _, options) => options.revised == (inputs.cells is not none)
      and any read_room(_, _) returned room { is_plan(output, inputs, room) }
  }
}

spec fn is_check_asked() -> Bool {
  any cli.read<Options>(_, _, _, _, _) returned options { options.command is :check(_, _, _) }
}

spec fn is_plan_asked() -> Bool {
  any cli.read<Options>(_, _, _, _, _) returned options { options.command is :plan(_, _, _) }
}

fn main() -> u8 {
  // A script that runs `check` can trust a 0 or a 1, for the catalog and the order that were read.
  claim if result <= 1 {
    not is_check_asked() or any read_inputs(_, _, _) returned inputs {
      (result == 0) == inputs.order.can_be_built(inputs.catalog)
    }
  }

  // So can one that runs `plan`, for the order after its moves.
  claim if result <= 1 {
    not is_plan_asked() or any read_inputs(_, _, _) returned inputs {
      any read_room(_, _) returned room {
        (result == 0) == plan.of(inputs.catalog, inputs.order, room).can_be_built(inputs.catalog)
      }
    }
  }

  // Neither code is given for output that was cut short, or isn't what was asked of those inputs.
  claim if result <= 1 {
    cli.read<Options>(_, _, _, _, _) never returned _
      or any cli.read<Options>(_, _, _, _, _) returned options {
        any read_inputs(_, _, _) returned inputs {
          any run(_) returned answer {
            io.printed() == answer.output.bytes
              and is_answer(answer.output, options.command, inputs)
          }
        }
      }
  }

  options = cli.read<Options>("shoeparts") catch e { return cli.report(e) }
  Answer { output, exit } = run(options.command) catch failure {
    return match failure {
      BadInput(e) => complain(:bad_input, "{e.file}:{e.line}: {e.message}")
      CatalogChanged(e) =>
        complain(:bad_input, "{e.folder}: the catalog changed while it was being read")
      io.Error(e) => complain(:bad_input, e.unquoted())
    }
  }

  io.write_stdout(output) catch e {
    if e.reason is :closed { return Exit.output_lost.code }  // `| head` deserves no complaint.
    return complain(:output_lost, "the output is incomplete: {e.text()}")
  }

  exit.code
}
