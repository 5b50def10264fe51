// Decides what to do after each poll. Nothing here touches the outside world.
import ./cluster { Cluster }
import ./poll { Name, Poll }

pub data Plan {
  repoint: List<Name> = [],  // the copies to point at the primary
}

pub fn Plan.has_commands(self) -> Bool { not @repoint.is_empty() }

pub fn decide(cluster: Cluster, poll: Poll) -> Plan { Plan { repoint: strays(cluster, poll) } }

// The copies that should follow the primary and don't. They're repointed even if the steward can't
// reach the primary, since only then can they say whether it's really lost.
fn strays(cluster: Cluster, poll: Poll) -> List<Name> {
  if cluster.is_primary_in_doubt(poll) { return [] }
  cluster.sound_copies(poll)
    .filter(each => not each.replica.follows(cluster.primary))
    .map(each => each.server)
}
