// The options that say who may succeed the primary.
import ./history { Lag }
import ./poll { Name }

pub data Policy {
  max_lag: Lag,  // It's always --max-lag. For a switchover, see `Cluster.allowed_lag`.
  never_promote: List<Name> = [],  // some of the servers, in the order of --server
}
