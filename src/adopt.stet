// The adopt command, by which a person names the primary. It runs no command on any server.
import error
import ./cluster { Cluster }
import ./poll { Name }
import ./steward { Config }
import ./store

// Takes the server's history as the true one, and gives up any failover that's under way.
pub fn adopt(config: Config, server: Name) -> Cluster {
  if not config.servers.has(server) {
    fail error.other("can't adopt {server}: it isn't one of the servers")
  }

  _lock = store.lock(config.folder)
  saved = store.load(config.folder)
  poll = config.driver.poll(config.servers)
  history = poll.history_as_primary(server)
    else fail error.other("can't adopt {server}: it doesn't say that it accepts writes")

  if poll.writers().first_where(other => other != server) is some(other) {
    fail error.other("can't adopt {server}: {other} accepts writes too, so shut it out first")
  }

  var cluster = saved else Cluster.new(server, history)
  cluster.install_primary(server, history)
  cluster.observe(poll)
  store.save(config.folder, cluster)
  cluster
}
