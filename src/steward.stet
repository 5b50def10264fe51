// The loop. Each round polls the servers, and saves what it has learned.
import error
import tasks
import ./cluster { Cluster }
import ./driver { Driver }
import ./journal { Journal }
import ./poll { Name }
import ./store
import ./wording

pub data Config { folder: Path, driver: Driver, servers: List<Name>, interval: Duration }

type Steward {
  config: Config,
  cluster: Cluster?,
  saved: Cluster? = none,  // what this run last saved
  journal: Journal = Journal.new(),
}

// Runs until the task is canceled.
pub fn watch(config: Config) {
  _lock = store.lock(config.folder)
  var steward = Steward { config, cluster: load(config) }
  loop {
    // A full disk mustn't end the watch. The next round tries again.
    steward.run_round() catch e {
      if not tasks.is_canceled() {
        steward.journal.say("can't act until the state is saved: {e}")
      }
    }

    steward.journal.end_round()
    if tasks.sleep(config.interval) is not :woke { return }
  }
}

// A primary that isn't listed would never be asked, and would be taken for dead.
pub fn load(config: Config) -> Cluster? {
  cluster = try store.load(config.folder)
  if not config.servers.has(cluster.primary) {
    fail error.other("the primary, {cluster.primary}, has to be one of the servers")
  }

  cluster
}

fn Steward.run_round(edit self) {
  poll = @config.driver.poll(@config.servers)
  for report in poll.reports { @journal.say(wording.describe_report(report)) }

  if @cluster is none { @cluster = Cluster.discover(poll) }
  edit cluster = @cluster else return @journal.say(wording.no_primary)
  cluster.observe(poll)
  for line in wording.describe_cluster(cluster) { @journal.say(line) }

  if @saved != cluster {
    store.save(@config.folder, cluster)
    @saved = cluster
  }
}
