// noisy-neighbor --types TABLE [--schedule CATALOG] [--all] PLAN...
//
// Reads the files, and prints the boundaries that need attention.
import cli
import io
import system
import ./building { Warning }
import ./catalog { Treatment }
import ./drawings { Drawing }
import ./findings
import ./report { Report }
import ./schedule
import ./source { InputError }
import ./stacks { Stack }
import ./type_table

// Lists every wall, floor and shaft where a noisy room meets someone else's bedroom.
data Options {
  plans: Plans,         // text files that hold the floor plans
  types: cli.File,      // a CSV table of room types, with the columns room, sound and use
  schedule: cli.File?,  // choose and price each boundary's treatment, from this CSV catalog
  all: Bool,            // also list every room and every shared boundary
}

type Plans = List<cli.File> where it.size > 0

Options is cli.Cli {
  plans as "PLAN", types as "-t --types TABLE", schedule as "--schedule CATALOG"
}

table Exit        | code: u8 {
  all_clear       | 0
  needs_attention | 1
  bad_input       | 2
  output_lost     | 3
}

data Outcome { text: Text, exit: Exit }

fn check(options: Options) -> Outcome {
  reads_decibels = options.schedule is not none
  types = type_table.parse(options.types.text(), io.read_text(options.types.path()), reads_decibels)
  treatments = options.schedule.map(file => catalog.parse(file.text(), io.read_text(file.path())))
  var floors = List<Drawing>()
  for plan in options.plans {
    floors.append(drawings.parse(plan.text(), io.read_text(plan.path())))
  }

  plans = building.assemble(floors, types)
  conclude(Stack.of(plans), plans.warnings, options.all, treatments)
}

// With `treatments`, a schedule takes the place of the list of findings.
fn conclude(
  take stack: Stack,
  warnings: [Warning],
  lists_all: Bool,
  treatments: List<Treatment>?,
) -> Outcome {
  // It's all clear exactly when there's no warning, and no boundary needs attention.
  claim result.exit.code
    == if warnings.size > 0
        or (old stack).boundaries.any(
          boundary => findings.needs_attention(old stack, boundary.rooms)
        ) {
          1
        } else {
          0
        }

  found = findings.list(stack)
  planned = treatments.map(choices => schedule.plan(stack, found, choices))
  wording = Report(stack)
  inventory = if lists_all { wording.inventory() } else { "" }
  results = match planned {
    some(work) => wording.schedule_text(work, found, warnings)
    none => wording.text(found, warnings)
  }

  Outcome {
    text: inventory + results,
    exit: if found.is_empty() and warnings.is_empty() { :all_clear } else { :needs_attention },
  }
}

fn report_error(exit: Exit, message: Str) -> u8 {
  io.report(exit.code, "noisy-neighbor: {system.unquoted_line(message)}")
}

fn main() -> u8 {
  options = cli.read<Options>("noisy-neighbor") catch e { return cli.report(e) }
  outcome = check(options) catch e {
    return match e {
      InputError(mistake) => report_error(:bad_input, mistake.text())
      io.Error(failure) => report_error(:bad_input, failure.unquoted())
    }
  }

  io.with_stdout(print => print(outcome.text)) catch e {
    return report_error(:output_lost, "the output is incomplete: {e.text()}")
  }

  outcome.exit.code
}
