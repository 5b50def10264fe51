// What the steward knows about the servers. The parts in cluster/ change it and ask about it.
import json { Json }
import ./former_primaries { FormerPrimaries }
import ./history { EraNumber, History, Lag, Position }
import ./poll { Name, Poll, Replica, Report, Standby }

part cluster/observing, cluster/judging, cluster/adopting, cluster/phases, cluster/queries
part cluster/saved

// Why a server is set aside.
pub type Fault =
  | diverged          // It rejoins as soon as its history fits again.
  | suspect(Grounds)  // It rejoins only as a copy in the era of a sound primary.

// Why a server's records may be wrong even where its numbers fit.
pub type Grounds =
  | diverged        // It's the primary, or was a suspect already, and its history doesn't fit.
  | second_primary  // It has accepted writes, and is neither the primary nor shut out.
  | misled          // It may have written over lost records, or taken records from a suspect.

// How far a failover has got. Until it ends, `Cluster.primary` is the old primary.
pub type Phase = watching | shutting_out | choosing | promoting(Successor)

// The copy that was chosen, and the era that it's to begin.
pub data Successor { server: Name, era: EraNumber }

// A change of primary that a person asked for. Its shut-out leads to the phases of a failover.
pub data Switchover { server: Name, step: Step }

fn Switchover.fits(self, primary: Name, phase: Phase) -> Bool {
  @server != primary and match phase {
    :watching => true
    :shutting_out => @step is :called_off(_)
    :choosing => @step is :drained(_)
    :promoting(successor) => @step is :drained(_) and successor.server == @server
  }
}

pub type Step =
  | draining
  | drained(Position)    // The primary stopped there, and the successor had applied all of that.
  | called_off(Setback)  // until the primary accepts writes again, or a failover shuts it out

// Why a switchover was called off.
pub type Setback =
  | stop_failed(Text)
  | out_of_patience
  | primary_set_aside
  | successor_set_aside
  | other_writer
  | never_promote_successor  // It began under a steward with other --never-promote options.
  | shut_out_failed(server: Name, why: Text)  // on an earlier primary

// This is the spelling in the states that have been saved.
pub Setback is Json { never_promote_successor as "successor_barred" }

pub type Cluster {
  pub readonly primary: Name,
  // the primary's history, as far as any server has been seen to have it
  pub readonly known: History,
  // the highest that any server has shown, or an earlier failover had, but for a successor's own
  pub readonly newest_era: EraNumber = 1,
  pub readonly phase: Phase = :watching,
  pub readonly set_aside: Map<Name, Fault> = Map(),
  // It includes `primary` from its shut-out until the failover ends.
  pub readonly former: FormerPrimaries = FormerPrimaries.new(),
  pub readonly switchover: Switchover? = none,
  // whether the primary's last answer was as a copy that lacked more than --max-lag of the records
  pub readonly is_primary_short: Bool = false,
}
  claim @former.shut_out.has(@primary) == (@phase is :choosing | :promoting(_))
  claim if @set_aside.get(@primary) is some(fault) { fault is :suspect(_) }
  claim if @phase is :promoting(successor) { successor.server != @primary }
  claim if @switchover is some(switching) { switching.fits(@primary, @phase) }

pub Cluster is Equal

pub fn Cluster.new(primary: Name, known: History) -> Cluster { Cluster { primary, known } }
