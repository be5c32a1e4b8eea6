// The command: reads a problem, simulates the workers that solve it, and prints what happened.
import cli
import cores
import io
import system
import ./conditions { Conditions, Delay, LossPercent, Outage, Percent, Timeout, WorkerCount }
import ./printer { print }
import ./problem
import ./report { Report }
import ./simulation { RunEnd, Simulation }
import ./station { HoldLimit }

// Simplifies a formula on simulated workers, and uses Safra's token to tell when they've finished.
data Options {
  file: cli.File?,              // the symbols, rules and formula, or else standard input
  workers: WorkerCount = 4,     // how many workers there are
  seed: u64 = 1,                // chooses the delays and the faults
  delay: Delay = 5,             // the most ticks that a packet takes
  loss: LossPercent = 0,        // how many packets are lost
  duplicates: Percent = 0,      // how many packets arrive twice
  down: List<(u32, u32, u32)>,  // take a worker down from one tick until another
  timeout: Timeout?,            // when the first token is replaced (default: 4 x workers x delay)
  hold: HoldLimit?,             // the longest that a worker holds the token (default: no limit)
  max_ticks: u32?,              // stop then, even if the work isn't finished
}
  where down.all(outage => outage.0 < workers),
    "--down names a worker that doesn't exist (the first is 0)",
    down.all(outage => outage.1 < outage.2), "--down has to end after it begins"

Options is cli.Cli {
  file as "FILE",
  delay as "--delay TICKS",
  loss as "--loss PERCENT",
  duplicates as "--duplicates PERCENT",
  down as "--down WORKER FROM UNTIL",
  timeout as "--timeout TICKS",
  hold as "--hold TICKS"
}

fn Options.conditions(self) -> Conditions {
  Conditions {
    workers: @workers,
    seed: @seed,
    loss: @loss,
    duplicates: @duplicates,
    max_delay: @delay,
    outages: @down.map(((worker, from, until)) => Outage { worker, from, until }),
    timeout: @timeout,
    hold_limit: @hold,
  }
}

table Exit   | code: u8 {
  finished   | 0
  unfinished | 1
  bad_input  | 2
  no_output  | 3
  no_reader  | 141
}

fn stop(exit: Exit, message: Str) -> u8 {
  io.report(exit.code, "algebra: {system.unquoted_line(message)}")
}

fn lose_output(error: io.Error) -> u8 {
  if error.reason is :closed { return Exit.no_reader.code }
  stop(:no_output, "the output is incomplete: {error.text()}")
}

// Prints the report as the run goes.
fn simulate(given: problem.Problem, options: Options) -> RunEnd {
  var simulation = Simulation(given, options.conditions()), report = Report(given.stages.size)
  max_ticks = options.max_ticks.map(ticks => Int(ticks))
  end = simulation.run(max_ticks, so_far => report.list_rounds(so_far, print))
  report.finish(simulation, given.last_order, print)
  end
}

fn main() -> u8 {
  // Large formulas are quicker in huge pages, which a program with threads has to ask for.
  cores.use_huge_pages()

  options = cli.read<Options>("algebra") catch e { return cli.report(e) }
  bytes = io.reader_or_stdin(options.file?.path()).read_all() catch e {
    return stop(:bad_input, "{e}")
  }

  text = bytes.utf8() else return stop(:bad_input, "the input isn't UTF-8")
  given = problem.parse(text) catch e {
    return stop(:bad_input, "line {e.line}, column {e.column}: {e.message}")
  }

  match printer.with_printer(lose_output, () => simulate(given, options)) {
    :announced => Exit.finished.code
    :out_of_ticks(ticks) =>
      stop(:unfinished, "completion wasn't announced in {ticks.with_noun("tick", "ticks")}")
    :power_too_large => stop(:unfinished, "rewriting made a power above {Int.max_value()}")
  }
}
