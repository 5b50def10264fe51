// The command line.
import cli
import io
import printf
import ./driver { Driver }
import ./poll { Name }
import ./wording

// Watches a primary database and its copies, and replaces the primary if it fails.
data Options {
  driver: cli.Setting,        // the program that reaches the servers
  servers: Servers,           // a server, whatever its role: give this once for each
  poll_timeout: Period = 3s,  // how long a server has to answer
  command: Action,
}

Options is cli.Cli {
  driver as "--driver PROGRAM"
  servers as "-s --server NAME"
  poll_timeout as "--poll-timeout DURATION"
  command as "COMMAND"
}

type Action =
  | status  // ask the servers once, and change nothing

type Servers = List<Name>
  where it.size >= 2, "has to be given at least twice",
    Set.of(it).size == it.size, "names a server twice"

type Period = Duration where it > 0s, "has to be longer than 0s"

fn print_status(driver: Driver, servers: [Name]) -> u8 {
  for report in driver.poll(servers).reports {
    Console.print(printf.replace_control_chars(wording.describe_report_in_full(report)))
  }

  0
}

fn main() -> u8 {
  options = cli.read<Options>("steward") catch e { return cli.report(e) }
  driver = Driver { program: options.driver, poll_timeout: options.poll_timeout }
  match options.command {
    :status => print_status(driver, options.servers) catch e { io.report(1, "steward: {e}") }
  }
}
