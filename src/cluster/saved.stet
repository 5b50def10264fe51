// The form in which a cluster is saved, which other builds have to go on reading.
part of cluster

pub type SavedCluster {
  primary: Name,
  known: History,
  newest_era: EraNumber = 1,
  phase: Phase = :watching,
  set_aside: Map<Name, SavedFault> = Map(),
  shut_out: Set<Name> = Set(),
  retired: Set<Name> = Set(),
  revived: Set<Name> = Set(),
  switchover: Switchover? = none,
  is_primary_short: Bool = false,
}
  // A state that breaks one of these is refused as damaged.
  claim @shut_out.has(@primary) == (@phase is :choosing | :promoting(_))
  claim every server in @revived { @shut_out.has(server) }
  claim if @phase is :promoting(successor) { successor.server != @primary }
  claim if @switchover is some(switching) { switching.fits(@primary, @phase) }

pub SavedCluster is Json { is_saved = true }

type SavedFault = diverged | second_primary | misled | diverged_suspect

// The primary is a suspect whenever it's set aside, so the saved state doesn't say so.
table saved_fault(fault: Fault, is_primary: Bool) -> SavedFault {
  :diverged                 | _     => :diverged
  :suspect(:diverged)       | true  => :diverged
  :suspect(:diverged)       | false => :diverged_suspect
  :suspect(:second_primary) | _     => :second_primary
  :suspect(:misled)         | _     => :misled
}

table loaded_fault(fault: SavedFault, is_primary: Bool) -> Fault {
  :diverged         | false => :diverged
  :diverged         | true  => :suspect(:diverged)
  :diverged_suspect | _     => :suspect(:diverged)
  :second_primary   | _     => :suspect(:second_primary)
  :misled           | _     => :suspect(:misled)
}

// A reply to a request has the same form. The store converts for itself, since a proof can't see
// through a stand-in.
pub Cluster is StandIn {
  fn stand_in(self) -> SavedCluster { @to_saved() }
  fn from_stand_in(take saved: SavedCluster) -> Cluster? { Cluster.from_saved(saved) }
}

pub fn Cluster.to_saved(self) -> SavedCluster {
  claim result.describes(self)

  SavedCluster {
    primary: @primary,
    known: @known,
    newest_era: @newest_era,
    phase: @phase,
    set_aside: saved_faults(@set_aside, @primary),
    shut_out: @former.shut_out,
    retired: @former.retired,
    revived: @former.revived,
    switchover: @switchover,
    is_primary_short: @is_primary_short,
  }
}

fn saved_faults(faults: Map<Name, Fault>, primary: Name) -> Map<Name, SavedFault> {
  proved require faults.get(primary) != :diverged
  claim describes_faults(result, faults, primary)

  var saved = Map<Name, SavedFault>()
  for server, fault in faults { saved[server] = saved_fault(fault, server == primary) }
  saved
}

pub fn Cluster.from_saved(take saved: SavedCluster) -> Cluster {
  claim every other: Cluster {
    if saved.describes(other) { result.is_copy_of(other) }
  }

  Cluster {
    primary: saved.primary,
    known: saved.known,
    newest_era: saved.newest_era,
    phase: saved.phase,
    set_aside: loaded_faults(saved.set_aside, saved.primary),
    former: FormerPrimaries.from_saved(saved.shut_out, saved.retired, saved.revived),
    switchover: saved.switchover,
    is_primary_short: saved.is_primary_short,
  }
}

fn loaded_faults(saved: Map<Name, SavedFault>, primary: Name) -> Map<Name, Fault> {
  claim describes_faults(saved, result, primary)

  var faults = Map<Name, Fault>()
  for server, fault in saved { faults[server] = loaded_fault(fault, server == primary) }
  faults
}

pub spec fn SavedCluster.describes(self, cluster: Cluster) -> Bool {
  @primary == cluster.primary
    and @known == cluster.known
    and @newest_era == cluster.newest_era
    and @phase == cluster.phase
    and describes_faults(@set_aside, cluster.set_aside, @primary)
    and @shut_out.keys() == cluster.former.shut_out.keys()
    and @retired.keys() == cluster.former.retired.keys()
    and @revived.keys() == cluster.former.revived.keys()
    and @switchover == cluster.switchover
    and @is_primary_short == cluster.is_primary_short
}

spec fn describes_faults(
  saved: Map<Name, SavedFault>,
  faults: Map<Name, Fault>,
  primary: Name,
) -> Bool {
  saved.keys() == faults.keys() and every server, fault in faults {
    saved.get(server) is some(word) and loaded_fault(word, server == primary) == fault
  }
}

// Whether they're equal, and have their servers in the same order too.
pub spec fn Cluster.is_copy_of(self, other: Cluster) -> Bool {
  self == other
    and @set_aside.keys() == other.set_aside.keys()
    and @former.shut_out.keys() == other.former.shut_out.keys()
    and @former.retired.keys() == other.former.retired.keys()
    and @former.revived.keys() == other.former.revived.keys()
}
