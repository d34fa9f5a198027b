// regrid PLAN LAB [--out FILE]
import cli
import io
import system
import ./input
import ./output
import ./phones { Lab }
import ./plan { Conversion, Plan }
import ./report
import ./warnings

// Rewrites the test matrices in PLAN as complete grids that LAB can run. Substitutions and lost
// coverage are reported on standard error, and the exit code is 1 if any run was lost.
data Options {
  plan: cli.File,  // the old matrices, their phones and the rules for substitutes, in JSON
  lab: cli.File,   // the new lab's phones, in JSON
  out: cli.File?,  // write the new plans here, and not to standard output
}

Options is cli.Cli { plan as "PLAN", lab as "LAB", out as "-o --out FILE" }

table Exit      | code: u8 {
  complete      | 0
  lost_runs     | 1
  bad_input     | 2
  write_failed  | 3
  report_failed | 4
}

// Only `write_plans` changes files, and only after both inputs have been accepted.
claim never uses files except [files.read, write_plans]
claim before write_plans(_, _) { input.read_plan returned _ and input.read_lab returned _ }

data Failure { exit: Exit, message: Text }

fn load<T: Owned>(file: Path, parse: fn(Str) -> T fails input.Invalid) -> T {
  text = io.read_text(file) catch e { fail Failure { exit: :bad_input, message: e.unquoted() } }
  parse(text) catch e {
    fail Failure { exit: :bad_input, message: "{file}: {e.reason}" }
  }
}

fn write_plans(options: Options, text: Str) {
  // It writes only the file that --out names, and only once that's known to be neither input.
  claim never uses files except [files.read, io.save_or_print]
  claim before io.save_or_print(target, _) {
    target == options.out?.path()
      and if target is some(file) {
        io.is_same_file(file, options.plan.path()) returned false
          and io.is_same_file(file, options.lab.path()) returned false
      }
  }

  // It never skips the write, or hides its failure.
  claim if succeeds { io.save_or_print returned _ }

  if options.out is some(out)
      and (io.is_same_file(out.path(), options.plan.path())
        or io.is_same_file(out.path(), options.lab.path())) {
    fail Failure { exit: :bad_input, message: "--out would overwrite an input" }
  }

  io.save_or_print(options.out?.path(), add => add(text))
}

// `io.print_error` would ignore a failure.
fn print_line(text: Str) {
  if Stderr.write("{text}\n") is not :done {
    fail Failure { exit: :report_failed, message: "couldn't write the report" }
  }
}

fn print_reports(conversions: [Conversion], plan: Plan, lab: Lab) {
  // It succeeds only if standard error took every matrix's report, and every warning.
  claim if succeeds {
    every conversion in conversions {
      any Stderr.write(bytes) returned :done {
        bytes == "{report.report(conversion, plan, lab)}\n".bytes
      }
    }
  }

  claim if succeeds {
    every warning in warnings.warnings(plan, lab) {
      any Stderr.write(bytes) returned :done { bytes == "{warning}\n".bytes }
    }
  }

  claim if fails { fails Failure { exit: :report_failed, .. } }

  for conversion in conversions { print_line(report.report(conversion, plan, lab)) }
  for warning in warnings.warnings(plan, lab) { print_line(warning) }
}

spec fn loses_a_run(conversion: Conversion) -> Bool {
  any _, outcome in conversion.outcomes { outcome is :lost(_) }
}

fn run(options: Options) -> Exit {
  // Every matrix is converted, written and reported, and a lost run in any sets the exit code.
  claim if succeeds {
    any print_reports(conversions, plan, lab) returned _ {
      (any input.read_plan(_) returned accepted { identical(accepted, plan) })
        and (any input.read_lab(_, _) returned accepted { identical(accepted, lab) })
        and conversions.size == plan.matrices.size
        and (every at, matrix in plan.matrices {
          identical(conversions[at], plan.convert(matrix, lab))
        })
        and (any write_plans(_, text) returned _ { text == output.plans_json(conversions) })
        and result.code == Int(any conversion in conversions { loses_a_run(conversion) })
    }
  }

  plan = load(options.plan.path(), text => input.read_plan(text))
  lab = load(options.lab.path(), text => input.read_lab(text, plan.rules))
  conversions = plan.matrices.map(matrix => plan.convert(matrix, lab))

  write_plans(options, output.plans_json(conversions)) catch io.Error(e) {
    fail Failure { exit: :write_failed, message: "couldn't write the plans: {e.unquoted()}" }
  }

  print_reports(conversions, plan, lab)

  if conversions.any(conversion => conversion.lost_count() > 0) { :lost_runs } else { :complete }
}

pub fn main() -> u8 {
  // Once the arguments are accepted, 0 and 1 come only from a run that finished with that code.
  claim if result <= 1 {
    cli.read<Options> failed _ or any run(_) returned exit { exit.code == result }
  }

  options = cli.read<Options>("regrid") catch e { return cli.report(e) }
  exit = run(options) catch failure {
    return io.report(failure.exit.code, "regrid: {system.unquoted_line(failure.message)}")
  }

  exit.code
}
