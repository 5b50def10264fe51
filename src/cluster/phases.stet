// The moves that a failover or a switchover makes, and what they have to keep.
part of cluster

pub fn Cluster.begin_switchover(edit self, server: Name) {
  proved require not @is_changing_primary() and server != @primary

  @switchover = Switchover { server, step: :draining }
}

pub fn Cluster.move_switchover_to(edit self, step: Step) {
  proved require @phase is :watching

  if edit @switchover is some(switching) { switching.step = step }
}

pub fn Cluster.begin_failover(edit self) {
  proved require @phase is :watching and not @is_switching_over()

  @phase = :shutting_out
}

pub fn Cluster.call_off_failover(edit self) {
  proved require @phase is :watching | :shutting_out

  @phase = :watching
}

pub fn Cluster.note_shut_out(edit self, server: Name) {
  claim every other: Name {
    @former.shut_out.has(other) == (other == server or (old @former.shut_out).has(other))
  }

  claim every other: Name {
    @former.revived.has(other) == (other != server and (old @former.revived).has(other))
  }

  // A primary may be repointed later just if it's a switchover that shuts it out.
  claim every other: Name {
    @former.retired.has(other)
      == if other == server and server == @primary and not (old @former.shut_out).has(server) {
        old @switchover?.step is some(:drained(_))
      } else {
        (old @former.retired).has(other)
      }
  }

  @former.note_shut_out(server)
  if server != @primary or @phase is :choosing | :promoting(_) { return }
  @phase = :choosing
  if @switchover?.step is some(:drained(_)) { @former.retire(server) } else { @switchover = none }
}

pub fn Cluster.name_successor(edit self, successor: Successor) {
  proved require @former.shut_out.has(@primary) and successor.server != @primary
  proved require @switchover is none or @switchover?.server == successor.server

  @phase = :promoting(successor)
}

// Returns the fault that this clears the server of.
fn Cluster.install_primary(edit self, server: Name, history: History) -> Fault? {
  claim result == (old self).fault_unless_primary(server)

  // A change of primary clears no other suspect.
  claim every other: Name {
    if other != server and (old self).is_suspect(other) { @is_suspect(other) }
  }

  @newest_era = @last_era_in_use()

  // An old primary that lost records may have written others in their place.
  if @set_aside.has(@primary) { @set_aside[@primary] = :suspect(:misled) }
  @primary = server
  @known = history
  @phase = :watching
  @switchover = none
  @former.release(server)
  @set_aside.swap_remove(server)
}

// Whether this has the same primary and any successor, and has forgotten no records, or else that
// successor has taken over with all but `max_lag` of them. Either way, it has forgotten no era.
// A switchover allows no lag, and can't be called off once its shut-out is confirmed.
pub spec fn Cluster.carries_on_from(self, earlier: Cluster, max_lag: Int) -> Bool {
  lag = if earlier.is_switching_over() { 0 } else { max_lag }
  keeps_switchover = not earlier.is_switching_over()
    or @switchover == earlier.switchover
    or (earlier.phase is :watching and @switchover?.server == earlier.switchover?.server)
  is_same_line =
    @primary == earlier.primary and @known.position >= earlier.known.position and keeps_switchover
  @newest_era >= earlier.newest_era
    and if earlier.phase is :promoting(successor) {
      (@primary == successor.server
          and @known.inherits(earlier.known.position - lag, earlier.known))
        or (is_same_line and @phase is :promoting(now) and now.server == successor.server)
    } else {
      is_same_line
    }
}

pub spec fn Cluster.differs_only_in_phase(self, other: Cluster) -> Bool {
  @primary == other.primary
    and @known == other.known
    and @newest_era == other.newest_era
    and identical(@set_aside, other.set_aside)
    and identical(@former, other.former)
    and @is_primary_short == other.is_primary_short
}
