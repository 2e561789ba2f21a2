// stowcheck PLAN CHECKS [--parallel N] [--timeout DURATION] [--attempts N]
//                       [--answers FILE] [--max-age DURATION] [--bay N]...
//
// Runs the checks on a stow plan, and prints a report. WEIGHT_LASHING_URL and DANGEROUS_GOODS_URL
// say where the two services are.
import cli
import client
import error
import io
import settings
import sockets
import system
import web
import ./answers_file { AnswersFile, Keeper }
import ./causes { is_possible }
import ./checklist
import ./choice { Choice }
import ./plan
import ./report
import ./runner
import ./services { Services }

// How long the calls have to wind down after a signal, before it ends the program outright.
const stop_grace = 5s

const default_max_age = 24h

type Timeout = Duration where it > 0s, "must be more than 0s"
type MaxAge = Duration where it >= 0s, "can't be negative"

// Runs the checks on a stow plan. Set WEIGHT_LASHING_URL and DANGEROUS_GOODS_URL to the addresses
// of the two services.
data Options {
  plan_file: cli.File,  // the stow plan, in JSON
  checks_file: cli.File,  // the checks and their prerequisites, in JSON
  parallel: runner.Parallelism = 8,  // run up to N checks at once for each service
  timeout: Timeout = 10s,  // the time limit for each attempt
  attempts: services.Attempts = 3,  // try each check up to N times
  answers: cli.File?,  // keep verdicts in this file, and ask only about what changed
  max_age: MaxAge?,  // forget kept verdicts that are at least this old (24h by default)
  bays: List<plan.Position> = [],  // check just this bay, and what its checks need
} where max_age is none or answers is not none, "--max-age needs --answers"

Options is cli.Cli {
  plan_file as "PLAN"
  checks_file as "CHECKS"
  answers as "--answers FILE"
  bays as "--bay N"
}

// The ways that a run can end without a report. Each one holds the message for the user.
type Failure = cannot_start(LogLine) | report_lost(LogLine)

table exit_code(conclusion: report.Conclusion) -> u8 {
  :passed       => 0
  :failed       => 1
  :inconclusive => 3
}

fn site_at(name: Literal, url: Url?) -> web.Site {
  address = url else fail error.bad_request("{name} isn't set")
  web.site(address)
}

fn configured_services(options: Options) -> Services {
  Services {
    weight_lashing: site_at("WEIGHT_LASHING_URL", settings.url("WEIGHT_LASHING_URL")),
    dangerous_goods: site_at("DANGEROUS_GOODS_URL", settings.url("DANGEROUS_GOODS_URL")),
    timeout: options.timeout,
    max_attempts: options.attempts,
  }
}

fn unusable(what: Str, problem: Str) -> Failure {
  :cannot_start("can't use the {what}: {system.unquoted_line(problem)}")
}

// Returns none without --answers.
fn load_answers(options: Options, started_at: Moment) -> AnswersFile? {
  file = try options.answers
  answers_file.load(file.path(), started_at, options.max_age else default_max_age)
}

fn run(options: Options) -> report.Conclusion {
  claim never uses network except [runner.run_checks]
  claim runner.run_checks.calls.size <= 1

  // The checks that are run are the ones that were read, narrowed to the bays that were chosen.
  claim before Choice.new(numbers, read_plan, written) {
    numbers == options.bays and plan.parse returned read_plan and checklist.parse returned written
  }

  claim before runner.run_checks(_, run_plan, run_list, _, _) {
    plan.parse returned run_plan and any checklist.parse returned written {
      any Choice.new returned asked_for { run_list == asked_for.narrow(written) }
    }
  }

  // They're run within the limits that the planner chose.
  claim before runner.run_checks(run_services, _, _, places, _) {
    run_services.timeout == options.timeout
      and run_services.max_attempts == options.attempts
      and places == options.parallel
  }

  // Only the verdicts that were loaded are reused, and without --answers there are none.
  claim before answers_file.load(_, start, max_age) {
    Clock.now returned start and max_age == (options.max_age else 24h)
  }

  claim before Keeper.new(loaded, _, _, _) {
    (loaded is none) == (options.answers is none)
      and if loaded is some(file) {
        last answers_file.load returned found
          and identical(found.known, file.known)
          and identical(found.expiry, file.expiry)
      }
  }

  claim Keeper.new.calls.size <= 1
  claim before runner.run_checks(run_services, run_plan, run_list, _, offered) {
    last Keeper.new(_, for_services, for_plan, for_list) returned made
      and offered == made.kept
      and for_services == run_services
      and for_plan == run_plan
      and for_list == run_list
  }

  // What came of the calls is kept once, before the report.
  claim before Keeper.keep(used, given) {
    last Keeper.new returned made and identical(made, used) and runner.run_checks returned given
  }

  claim before io.write_stdout(_) { Keeper.keep.calls.size == 1 }

  // No file changes without --answers, or if the run is refused.
  claim never uses files except [io.read, answers_file.save]
  claim if options.answers is none or fails Failure.cannot_start(_) {
    answers_file.save never called
  }

  // What's printed is the report on their outcomes.
  claim before io.write_stdout(text) {
    any runner.run_checks(_, run_plan, run_list, _, _) returned ended {
      is_possible(run_list, ended.outcomes) and any checklist.parse returned written {
        any Choice.new returned asked_for {
          text == report.render(run_plan, written, asked_for, run_list, ended.outcomes)
        }
      }
    }
  }

  // A run that has written its report always gives that report's conclusion.
  claim succeeds == (io.write_stdout returned _)
  claim if succeeds {
    any runner.run_checks(_, _, run_list, _, _) returned ended {
      is_possible(run_list, ended.outcomes)
        and any Choice.new returned asked_for {
          result == report.conclusion(asked_for, run_list, ended.outcomes)
        }
    }
  }

  started_at = Clock.now()
  stow_plan = plan.parse(io.read(options.plan_file.path())) catch e { fail unusable("plan", "{e}") }
  whole = checklist.parse(io.read(options.checks_file.path()), stow_plan) catch e {
    fail unusable("checks", "{e}")
  }

  chosen = Choice(options.bays, stow_plan, whole) catch e {
    fail Failure.cannot_start(system.unquoted_line("{e}"))
  }

  list = chosen.narrow(whole)
  loaded = load_answers(options, started_at) catch e { fail unusable("answers", "{e}") }
  both = configured_services(options) catch e { fail Failure.cannot_start("{e}") }

  // This comes before signals are caught, since one that's caught during a long computation isn't
  // noticed until that ends.
  keeper = Keeper(loaded, both, stow_plan, list)

  // The pool is quiet because each attempt that goes wrong is logged with its check's id.
  (results, received) = with Http = client.new_pool(quiet: true) {
    sockets.until_signal([:int, :term, :hup], stop_grace, () => {
      ended = runner.run_checks(both, stow_plan, list, options.parallel, keeper.kept)
      keeper.keep(ended)
      ended
    })
  }

  io.write_stdout(report.render(stow_plan, whole, chosen, list, results.outcomes)) catch e {
    fail Failure.report_lost("can't write the report: {e}")
  }

  // Shells expect a program to end by the signal that it received.
  if received is some(signal) { Signals.exit_with_signal(signal) }
  report.conclusion(chosen, list, results.outcomes)
}

fn main() -> u8 {
  claim never uses network except [run]

  // Once the options are read, exit code 0 means that the plan passed, and 1 that it failed.
  claim if run called {
    (result == 0) == (run returned :passed) and (result == 1) == (run returned :failed)
  }

  options = cli.read<Options>("stowcheck") catch e { return cli.report(e) }
  conclusion = run(options) catch failure {
    return match failure {
      :cannot_start(message) => io.report(2, "stowcheck: {message}")
      :report_lost(message) => io.report(4, "stowcheck: {message}")
    }
  }

  exit_code(conclusion)
}
