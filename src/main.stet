// The command line.
import cli
import error
import io
import sockets
import system
import ./adopt
import ./cluster { Cluster }
import ./driver { Driver }
import ./history
import ./mailbox
import ./policy { Policy }
import ./poll { Name }
import ./status
import ./steward { Config }
import ./store
import ./wording

// A promotion begins only once the state that names its successor has been saved.
claim before steward.Steward.promote(_, successor, cluster, _) inside steward.Steward.run_round {
  last store.save(_, saved) returned _
    and saved.phase == :promoting(successor)
    and saved.primary == cluster.primary
}

claim never uses Driver.promote except [steward.Steward.promote]

// So the claims of `run_round` and `carry_out` cover every command that changes a server.
claim never uses steward.Steward.carry_out except [steward.Steward.run_round]
claim never uses steward.Steward.promote except [steward.Steward.carry_out]
claim never uses Driver.shut_out except [steward.Steward.carry_out]
claim never uses Driver.repoint except [steward.Steward.carry_out]
claim never uses Driver.stop_writes except [steward.Steward.carry_out]
claim never uses Driver.resume_writes except [steward.Steward.carry_out]

claim never uses programs except [
  Driver.poll,
  Driver.shut_out,
  Driver.promote,
  Driver.repoint,
  Driver.stop_writes,
  Driver.resume_writes,
]

// And only a person's `adopt` saves a state that those claims don't cover.
claim never uses store.save except [steward.Steward.run_round, adopt.adopt]

claim never uses files except [
  files.read,
  store.try_lock,
  store.save,
  mailbox.post,
  mailbox.collect,
  mailbox.is_awaited,
  mailbox.reply,
  Driver.ask,
  Driver.command,
]

// Watches a primary database and its copies, and replaces the primary if it fails.
data Options {
  state: cli.File,               // where the steward keeps what it knows
  driver: cli.Setting,           // the program that reaches the servers
  servers: Servers,              // a server, whatever its role: give this once for each
  never_promote: List<Text>,     // a server that's never to be promoted
  max_lag: history.Lag = 0,      // how many records a successor may be missing
  patience: Period = 10s,        // how long the primary has to stay lost, or a switchover may wait
  interval: Period = 1s,         // the pause between polls
  poll_timeout: Period = 3s,     // how long a server has to answer
  command_timeout: Period = 1m,  // how long any other command may take
  command: Action,
}

Options is cli.Cli {
  state as "--state FOLDER"
  driver as "--driver PROGRAM"
  servers as "-s --server NAME"
  never_promote as "--never-promote NAME"
  max_lag as "--max-lag RECORDS"
  patience as "--patience DURATION"
  interval as "--interval DURATION"
  poll_timeout as "--poll-timeout DURATION"
  command_timeout as "--command-timeout DURATION"
  command as "COMMAND"
}

type Action =
  | watch                     // keep watching, until a signal arrives
  | status                    // ask the servers once, and change nothing
  | adopt(server: Name)       // take this server as the primary, and give up any change of primary
  | switchover(server: Name)  // make this copy the primary, without losing a record

type Servers = List<Name>
  where it.size >= 2, "has to be given at least twice",
    Set.of(it).size == it.size, "names a server twice"

type Period = Duration where it > 0s, "has to be longer than 0s"

// The exit code of `status` when something needs attention.
const unwell = 3

fn watch(config: Config) -> u8 {
  (_, received) = sockets.until_signal([:int, :term, :hup], 10s, () => steward.watch(config))
  if received is some(signal) { Signals.exit_with_signal(signal) }
  0
}

fn switch_over(config: Config, server: Name) -> u8 {
  (ending, received) =
    sockets.until_signal([:int, :term, :hup], 10s, () => steward.switch_over(config, server))
  if received is some(signal) { Signals.exit_with_signal(signal) }
  match ending else return 1 {
    :switched(cluster) => print_cluster(cluster)
    :refused(refusal) => fail error.other(
      "can't switch over to {server}: {system.unquoted_line(wording.describe_refusal(refusal))}"
    )
    :called_off(setback) => {
      why = setback.map(each => wording.describe_setback(each)) else "it was given up"
      fail error.other("the switchover was called off: {system.unquoted_line(why)}")
    }
  }
}

fn print_cluster(cluster: Cluster) -> u8 {
  for line in wording.describe_cluster(cluster) { Console.print(line) }
  0
}

pub fn main() -> u8 {
  // No server that --never-promote names is ever promoted.
  claim before Driver.promote(_, server, _) {
    any cli.read<Options> returned options { not options.never_promote.has(server) }
  }

  options = cli.read<Options>("steward") catch e { return cli.report(e) }
  for name in options.never_promote {
    if options.servers.all(server => server != name) {
      return cli.report(cli.invalid("steward", "--never-promote {name} isn't one of the servers"))
    }
  }

  config = Config {
    folder: options.state.path(),
    driver: Driver {
      program: options.driver,
      poll_timeout: options.poll_timeout,
      command_timeout: options.command_timeout,
    },
    servers: options.servers,
    policy: Policy {
      max_lag: options.max_lag,
      never_promote: options.servers.filter(server => options.never_promote.has(server)),
    },
    patience: options.patience,
    interval: options.interval,
  }

  run(options.command, config) catch e { io.report(1, "steward: {e}") }
}

fn run(command: Action, config: Config) -> u8 {
  match command {
    :watch => watch(config)
    :status => if status.print(config) { 0 } else { unwell }
    :adopt(server) => print_cluster(adopt.adopt(config, server))
    :switchover(server) => switch_over(config, server)
  }
}
