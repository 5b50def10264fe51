// The status command. It only reads, so it takes no lock and can run beside a watching steward.
import printf
import ./cluster { Cluster }
import ./plan
import ./steward { Config }
import ./wording

// Returns whether all is well.
pub fn print(config: Config) -> Bool {
  // The state has to be older than the poll, or the primary could seem to have lost records.
  saved = steward.load(config)
  poll = config.driver.poll(config.servers)
  for report in poll.reports { print_line(wording.describe_report_in_full(report)) }

  var cluster = saved else Cluster.discover(poll) else {
    print_line(wording.no_primary)
    return false
  }

  cluster.observe(poll, config.policy.max_lag)
  for line in wording.describe_cluster(cluster) { print_line(line) }
  for server in config.policy.never_promote { print_line("{server} is never to be promoted") }
  print_line("the last known position is {cluster.known.position}")
  is_well = cluster.is_well(poll)

  // This plan is neither saved nor carried out. Only the steward knows how long a switchover has
  // left.
  has_waited = not cluster.can_call_off_switchover()
  next = plan.decide(edit cluster, poll, config.policy, has_waited)
  if next.obstacle is some(obstacle) { print_line(wording.describe_obstacle(obstacle)) }
  is_well
}

fn print_line(line: Str) { Console.print(printf.replace_control_chars(line)) }
