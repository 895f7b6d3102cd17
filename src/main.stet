// light-budget FILE [--days N] [--gallery NAME]
//
// Plans which works on paper hang where, keeping each within its rolling light allowance.
import cli
import io
import system
import ./almanac { CalendarError }
import ./availability { Days, Trial }
import ./budget
import ./museum { Mistake, Museum }
import ./report
import ./work_report

// Prints a hanging plan that keeps each work within its light allowance, and when each work is
// next available.
data Options {
  file: cli.File,
  days: Days = 90,  // a work is available when it could hang for this many days
  gallery: Text?,   // the gallery that it would hang in, if not the first in the file
}

Options is cli.Cli {
  file as "FILE", days as "--days N", gallery as "--gallery NAME"
}

table Exit   | code: u8 {
  complete   | 0
  has_gaps   | 1
  bad_input  | 2
  run_failed | 3
}

data Outcome { text: Text, exit: Exit }

fn plan_file(source: [u8], options: Options) -> Outcome {
  museum = Museum.read(source)
  gallery = museum.gallery(options.gallery else museum.galleries[0].name, "--gallery")
  plan = budget.plan_for(museum, options.days)
  trial = Trial { gallery, days: options.days }
  outlooks = availability.outlooks(plan, trial, museum.as_of.day_number())
  Outcome {
    text: report.hanging_plan(museum, plan)
      + work_report.availability_table(museum, plan, trial, outlooks)
      + work_report.overexposure_warnings(plan)
      + work_report.handling_warnings(museum, plan),
    exit: if plan.hung.has(none) { :has_gaps } else { :complete },
  }
}

fn report_error(exit: Exit, message: Str) -> u8 {
  io.report(exit.code, "light-budget: {system.unquoted_line(message)}")
}

fn main() -> u8 {
  options = cli.read<Options>("light-budget") catch e { return cli.report(e) }
  source = io.read(options.file.path()) catch e { return report_error(:bad_input, "{e}") }
  outcome = plan_file(source, options) catch e {
    return match e {
      Mistake(mistake) => report_error(:bad_input, mistake.message)
      CalendarError(problem) => match problem {
        :out_of_range => report_error(:bad_input, problem.message)
        :wrong_answer => report_error(:run_failed, problem.message)
      }
    }
  }

  io.with_stdout(add => add(outcome.text)) catch e {
    return report_error(:run_failed, "the output is incomplete: {e}")
  }

  outcome.exit.code
}
