// The adopt command, by which a person names the primary. It runs no command on any server.
import error
import ./cluster { Cluster }
import ./driver { Driver }
import ./poll { Name }
import ./steward { Config }
import ./store

// Whether no era that has ended gets more records, the present one keeps its writer and its
// records, and a successor's era stays its own. Otherwise different records could have the same
// numbers, and a diverged copy would look sound.
pub spec fn keeps_eras_apart(now: Cluster, was: Cluster) -> Bool {
  is_same_line = now.primary == was.primary
    and not was.set_aside.has(was.primary)
    and now.known.position >= was.known.position
  takes_successors_era = was.phase is :promoting(successor)
    and now.known.era() == successor.era
    and now.primary != successor.server
  now.known.era() >= was.known.era()
    and (now.known.era() != was.known.era() or is_same_line)
    and not takes_successors_era
}

// Takes the server's history as the true one, and gives up any change of primary that's under way.
pub fn adopt(config: Config, server: Name) -> Cluster {
  claim before store.save(_, adopted) {
    any store.load(_) returned loaded { loaded is not some(was) or keeps_eras_apart(adopted, was) }
  }

  // If it may have had the wrong records, it's now the others that may.
  claim before store.save(_, adopted) {
    any store.load(_) returned loaded {
      any Driver.poll(_, _) returned answers {
        if loaded is some(was) and was.fault_unless_primary(server) == :suspect(:misled) {
          every report in answers.reports {
            if answers.has_each_once() and adopted.is_in_service(report.server) {
              report.answer is :answered(:replica(replica)) and adopted.vouches_for(replica)
            }
          }
        }
      }
    }
  }

  if not config.servers.has(server) {
    fail error.other("can't adopt {server}: it isn't one of the servers")
  }

  _lock = store.lock(config.folder)
  saved = store.load(config.folder)
  poll = config.driver.poll(config.servers)
  history = poll.history_as_primary(server)
    else fail error.other("can't adopt {server}: it doesn't say that it accepts writes")

  if poll.writers().first_where(other => other != server) is some(other) {
    fail error.other("can't adopt {server}: {other} accepts writes too, so shut it out first")
  }

  var cluster = saved else Cluster.new(server, history)
  if not cluster.may_own_era(server, history) {
    era = cluster.last_era_in_use()
    fail error.other(
      "can't adopt {server}: its era isn't its own, so give it one above {era} first"
    )
  }

  cluster.adopt(server, history, poll)
  store.save(config.folder, cluster)
  cluster
}
