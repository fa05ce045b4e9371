import cli
import io
import system
import ./audit
import ./cluster { Cluster, Delay, Faults, LossPercent, Percent }
import ./generator { Recipe }
import ./report
import ./scenario

// Simulates library index nodes that gather the editions of each work onto one machine.
type Command =
  | run(scenario: cli.FileOrDash, Run)  // play a scenario (- for standard input), and report
  | generate(Recipe)                    // print a made-up scenario

Command is cli.Cli

data Run {
  seed: Int = 1,          // the same seed gives the same run
  loss: LossPercent = 5,  // the percentage of packets that are lost
  repeats: Percent = 5,   // the percentage of packets that arrive twice
  delay: Delay = 10,      // the most ticks that a packet takes; 1 keeps packets in order
  crashes: Percent = 2,   // the percentage of a node's steps that end in a crash
  trace: Bool,            // print what the nodes do as they do it
  brief: Bool,            // leave the packets and crashes out of the report
}

type Failure = bad_input(Text) | bug(audit.Fault)

fn run(file: cli.FileOrDash, options: Run) {
  claim if succeeds { audit.find_fault returned none }

  bytes = io.reader_or_stdin(file.path()).read_all() catch e { fail Failure.bad_input("{e}") }
  text = bytes.utf8() else fail Failure.bad_input("the scenario isn't UTF-8")
  plan = scenario.parse(text) catch e { fail Failure.bad_input(e.message) }

  faults = Faults {
    loss: options.loss,
    repeats: options.repeats,
    max_delay: options.delay,
    crashes: options.crashes,
  }

  var cluster = Cluster(plan.nodes, faults, options.seed)
  names = plan.nodes.map(spec => spec.name)
  cluster.run(plan.actions, state => if options.trace { print_news(state, names) })
  if options.trace { Console.print("") }

  Console.print(report.describe(cluster, names, is_brief: options.brief))
  if audit.find_fault(cluster, plan.actions) is some(fault) { fail Failure.bug(fault) }
  Console.print("Checked: each record is listed once, and the groups match the identifiers")
}

fn print_news(cluster: Cluster, names: [Text]) {
  for (node, event) in cluster.news {
    Console.print("{"{cluster.now}".pad_start(6)}  {names[node]} {event.describe(names)}")
  }
}

fn main() -> u8 {
  command = cli.read<Command>("editions") catch e { return cli.report(e) }
  match command {
    :run(file, options) => run(file, options) catch failure { return explain(failure) }
    :generate(recipe) => generator.generate(recipe, line => Console.print(line))
  }

  0
}

fn explain(failure: Failure) -> u8 {
  match failure {
    :bad_input(message) => io.report(2, "editions: {system.unquoted_line(message)}")
    :bug(fault) => io.report(1, "editions: {fault.message}, which is a bug in this program")
  }
}
