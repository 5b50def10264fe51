// The form in which a cluster is saved, which other builds have to go on reading.
part of cluster

pub type SavedCluster {
  primary: Name,
  known: History,
  newest_era: EraNumber = 1,
  phase: Phase = :watching,
  set_aside: Map<Name, SavedFault> = Map(),
  shut_out: Set<Name> = Set(),
  retired: Set<Name> = Set(),
  revived: Set<Name> = Set(),
  switchover: Switchover? = none,
  is_primary_short: Bool = false,
}
  // A state that breaks one of these is refused as damaged.
  claim @shut_out.has(@primary) == (@phase is :choosing | :promoting(_))
  claim every server in @revived { @shut_out.has(server) }
  claim if @phase is :promoting(successor) { successor.server != @primary }
  claim if @switchover is some(switching) { switching.fits(@primary, @phase) }

pub SavedCluster is Json { is_saved = true }

type SavedFault = diverged | second_primary | misled | diverged_suspect

// The primary is a suspect whenever it's set aside, so the saved state doesn't say so.
table saved_fault(fault: Fault, is_primary: Bool) -> SavedFault {
  :diverged                 | _     => :diverged
  :suspect(:diverged)       | true  => :diverged
  :suspect(:diverged)       | false => :diverged_suspect
  :suspect(:second_primary) | _     => :second_primary
  :suspect(:misled)         | _     => :misled
}

table loaded_fault(fault: SavedFault, is_primary: Bool) -> Fault {
  :diverged         | false => :diverged
  :diverged         | true  => :suspect(:diverged)
  :diverged_suspect | _     => :suspect(:diverged)
  :second_primary   | _     => :suspect(:second_primary)
  :misled           | _     => :suspect(:misled)
}

// A reply to a request has the same form. The store converts for itself, since a proof can't see
// through a stand-in.
pub Cluster is StandIn {
  fn stand_in(self) -> SavedCluster { @to_saved() }
  fn from_stand_in(take saved: SavedCluster) -> Cluster? { Cluster.from_saved(saved) }
}

pub fn Cluster.to_saved(self) -> SavedCluster {
  claim result.describes(self)

  var set_aside = Map<Name, SavedFault>()
  for server, fault in @set_aside { set_aside[server] = saved_fault(fault, server == @primary) }

  SavedCluster {
    primary: @primary,
    known: @known,
    newest_era: @newest_era,
    phase: @phase,
    set_aside,
    shut_out: @former.shut_out,
    retired: @former.retired,
    revived: @former.revived,
    switchover: @switchover,
    is_primary_short: @is_primary_short,
  }
}

pub fn Cluster.from_saved(take saved: SavedCluster) -> Cluster {
  claim saved.describes(result)

  var set_aside = Map<Name, Fault>()
  for server, fault in saved.set_aside {
    set_aside[server] = loaded_fault(fault, server == saved.primary)
  }

  Cluster {
    primary: saved.primary,
    known: saved.known,
    newest_era: saved.newest_era,
    phase: saved.phase,
    set_aside,
    former: FormerPrimaries.from_saved(saved.shut_out, saved.retired, saved.revived),
    switchover: saved.switchover,
    is_primary_short: saved.is_primary_short,
  }
}

pub spec fn SavedCluster.describes(self, cluster: Cluster) -> Bool {
  @primary == cluster.primary
    and @known == cluster.known
    and @newest_era == cluster.newest_era
    and @phase == cluster.phase
    and @set_aside.keys() == cluster.set_aside.keys()
    and (every server, fault in cluster.set_aside {
      @set_aside.get(server) is some(saved) and loaded_fault(saved, server == @primary) == fault
    })
    and @shut_out.keys() == cluster.former.shut_out.keys()
    and @retired.keys().filter(server => @shut_out.has(server)) == cluster.former.retired.keys()
    and @revived.keys() == cluster.former.revived.keys()
    and @switchover == cluster.switchover
    and @is_primary_short == cluster.is_primary_short
}

// Whether they're equal, and have their servers in the same order too.
pub spec fn Cluster.is_copy_of(self, other: Cluster) -> Bool {
  self == other
    and @set_aside.keys() == other.set_aside.keys()
    and @former.shut_out.keys() == other.former.shut_out.keys()
    and @former.retired.keys() == other.former.retired.keys()
    and @former.revived.keys() == other.former.revived.keys()
}
