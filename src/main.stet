// The command line. Only this module prints, and only it and versions.stet read files.
import cli
import io
import json
import system
import ./catalog { Catalog }
import ./expansion
import ./order_file
import ./orders { Order }
import ./plan
import ./report
import ./room_file { Room }
import ./sheets { BadInput, Sheet }
import ./versions { CatalogChanged }

// Checks that every ordered size and width of a shoe can be built.
data Options { command: Command }

type Command =
  // report the pairs that can't be built, and why
  | check(catalog: cli.File, order: cli.File, CheckOptions)
  | expand(catalog: cli.File, order: cli.File)  // list the parts of each ordered shoe, as CSV
  // say where to move pairs, and which tools to get
  | plan(catalog: cli.File, order: cli.File, PlanOptions)

data CheckOptions {
  json: Bool,  // print the report as JSON
}

data PlanOptions {
  room: cli.File?,  // a CSV file of how many moved pairs each factory can take in
  revised: Bool,    // print only the order after the moves, as CSV
}

Options is cli.Cli { command as "COMMAND" }
CheckOptions is cli.Cli
PlanOptions is cli.Cli

table Exit       | code: u8 {
  success        | 0
  pairs_affected | 1
  bad_input      | 2
  output_lost    | 3
}

// The order comes with its file, which may be a pipe and so can't be opened again to revise it.
fn read_inputs(catalog_folder: cli.File, order: cli.File) -> (Catalog, Order, Sheet) {
  catalog = versions.read_catalog(catalog_folder.path())
  order_sheet = Sheet { name: order.text(), text: io.read_text(order.path()) }
  (catalog, order_file.read(order_sheet), order_sheet)
}

fn read_room(file: cli.File?, catalog: Catalog) -> Room? {
  named = try file
  room_file.read(Sheet { name: named.text(), text: io.read_text(named.path()) }, catalog)
}

spec fn is_report(output: Str, catalog: Catalog, order: Order, options: CheckOptions) -> Bool {
  found = report.of(catalog, order)
  if options.json { json.means(output, found) } else { output == found.as_text() }
}

fn check(catalog: Catalog, order: Order, options: CheckOptions) -> (Text, Exit) {
  claim result.1 == if order.can_be_built(catalog) { :success } else { :pairs_affected }
  claim is_report(result.0, catalog, order, options)

  found = report.of(catalog, order)
  output = if options.json { found.as_json() } else { found.as_text() }
  (output, if found.affected_pairs == 0 { :success } else { :pairs_affected })
}

spec fn is_plan(
  output: Str,
  catalog: Catalog,
  order: Order,
  order_sheet: Sheet,
  room: Room?,
  options: PlanOptions,
) -> Bool {
  made = plan.of(catalog, order, room)
  if not options.revised { return output == made.as_text() }
  made.as_revised_order(order_sheet) returns revised and output == revised
}

fn make_plan(
  catalog: Catalog,
  order: Order,
  order_sheet: Sheet,
  room: Room?,
  options: PlanOptions,
) -> (Text, Exit) {
  spec is_complete = plan.of(catalog, order, room).can_be_built(catalog)
  claim if succeeds {
    result.1 == if is_complete { :success } else { :pairs_affected }
  }

  claim if succeeds {
    is_plan(result.0, catalog, order, order_sheet, room, options)
  }

  made = plan.of(catalog, order, room)
  output = if options.revised { made.as_revised_order(order_sheet) } else { made.as_text() }
  (output, if made.is_complete() { :success } else { :pairs_affected })
}

// Returns what to print, and how to exit once it's printed.
fn run(command: Command) -> (Text, Exit) {
  match command {
    :check(catalog_folder, order_path, options) => {
      (catalog, order, _) = read_inputs(catalog_folder, order_path)
      check(catalog, order, options)
    }
    :expand(catalog_folder, order_path) => {
      (catalog, order, _) = read_inputs(catalog_folder, order_path)
      (expansion.as_csv(catalog, order), :success)
    }
    :plan(catalog_folder, order_path, options) => {
      (catalog, order, order_sheet) = read_inputs(catalog_folder, order_path)
      make_plan(catalog, order, order_sheet, read_room(options.room, catalog), options)
    }
  }
}

fn complain(exit: Exit, message: Str) -> u8 {
  io.report(exit.code, "shoeparts: {system.unquoted_line(message)}")
}

spec fn is_answer(
  output: Str,
  command: Command,
  catalog: Catalog,
  order: Order,
  order_sheet: Sheet,
) -> Bool {
  match command {
    :check(_, _, options) => is_report(output, catalog, order, options)
    :expand(_, _) => output == expansion.as_csv(catalog, order)
    :plan(_, _, options) => any read_room(_, _) returned room {
      is_plan(output, catalog, order, order_sheet, room, options)
    }
  }
}

spec fn is_check_asked() -> Bool {
  any cli.read<Options>(_, _, _, _, _) returned options { options.command is :check(_, _, _) }
}

spec fn is_plan_asked() -> Bool {
  any cli.read<Options>(_, _, _, _, _) returned options { options.command is :plan(_, _, _) }
}

fn main() -> u8 {
  // A script that runs `check` can trust a 0 or a 1, for the catalog and the order that were read.
  claim if result <= 1 {
    not is_check_asked()
      or any read_inputs(_, _) returned inputs { (result == 0) == inputs.1.can_be_built(inputs.0) }
  }

  // So can one that runs `plan`, for the order after its moves.
  claim if result <= 1 {
    not is_plan_asked() or any read_inputs(_, _) returned inputs {
      any read_room(_, _) returned room {
        (result == 0) == plan.of(inputs.0, inputs.1, room).can_be_built(inputs.0)
      }
    }
  }

  // Neither code is given for output that was cut short, or isn't what was asked of those inputs.
  claim if result <= 1 {
    cli.read<Options>(_, _, _, _, _) never returned _
      or any cli.read<Options>(_, _, _, _, _) returned options {
        any read_inputs(_, _) returned inputs {
          any run(_) returned outcome {
            io.printed() == outcome.0.bytes
              and is_answer(outcome.0, options.command, inputs.0, inputs.1, inputs.2)
          }
        }
      }
  }

  options = cli.read<Options>("shoeparts") catch e { return cli.report(e) }
  (output, exit) = run(options.command) catch failure {
    return match failure {
      BadInput(e) => complain(:bad_input, "{e.file}:{e.line}: {e.message}")
      CatalogChanged(e) =>
        complain(:bad_input, "{e.folder}: the catalog changed while it was being read")
      io.Error(e) => complain(:bad_input, e.unquoted())
    }
  }

  io.write_stdout(output) catch e {
    if e.reason is :closed { return Exit.output_lost.code }  // `| head` deserves no complaint.
    return complain(:output_lost, "the output is incomplete: {e.text()}")
  }

  exit.code
}
