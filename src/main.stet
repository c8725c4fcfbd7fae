// The command, which reads an association, runs its searches and prints how they ended.
import cli
import io
import json
import ./association { Association }
import ./invent
import ./network { Conditions, Network, Percent }
import ./report
import ./transcript

// Finds chains of willing introducers between graduates and mentors, on a simulated network.
type Command =
  | run(file: cli.FileOrDash, RunOptions)  // run the searches that an association's file asks for
  | invent(invent.Plan)                    // print the file of a made-up association

data RunOptions {
  seed: Int = 1,          // chooses the network's delays and repeats
  repeats: Percent = 10,  // how many messages in a hundred arrive twice
  trace: Bool,            // print every message as it arrives
  brief: Bool,            // print just each request's result, in the file's order
}

Command is cli.Cli
RunOptions is cli.Cli { repeats as "--repeats PERCENT" }

fn run(file: cli.FileOrDash, options: RunOptions) -> u8 {
  alumni = Association.parse(io.reader_or_stdin(file.path()).read_all()) catch e {
    return io.report(2, "introduce: {e}")
  }

  var running = Network(alumni, Conditions { seed: options.seed, repeat_percent: options.repeats })
  print(add => {
    while running.step() is some(step) {
      if options.trace and transcript.line(alumni, step) is some(line) { add(line) }
    }

    add(if options.brief { report.brief(alumni, running) } else { report.summary(alumni, running) })
  })
}

fn print(fill: fn(fn([u8]) fails io.Error) fails io.Error) -> u8 {
  io.with_stdout(fill) catch e { return io.report(3, "introduce: output was lost: {e}") }
  0
}

fn main() -> u8 {
  command = cli.read<Command>("introduce") catch e { return cli.report(e) }
  match command {
    :run(file, options) => run(file, options)
    :invent(plan) => print(add => add(json.pretty(json.encode(invent.make(plan))) + "\n"))
  }
}
