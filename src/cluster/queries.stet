// Questions about the cluster. None of them changes it.
part of cluster

pub fn Cluster.is_changing_primary(self) -> Bool {
  @phase is not :watching or @switchover is not none
}

pub fn Cluster.is_switching_over(self) -> Bool { @switchover is not none and not @is_calling_off() }

// Whether a switchover is going ahead, and its shut-out isn't confirmed yet.
pub fn Cluster.can_call_off_switchover(self) -> Bool {
  @is_switching_over() and @phase is :watching
}

pub fn Cluster.is_calling_off(self) -> Bool { @setback() is not none }

pub fn Cluster.setback(self) -> Setback? {
  if @switchover?.step is some(:called_off(setback)) { setback } else { none }
}

// The server that's to be the next primary, if that's settled.
pub fn Cluster.successor(self) -> Name? {
  if @phase is :promoting(successor) { return successor.server }
  if @is_switching_over() { @switchover?.server } else { none }
}

// The successor's history, if it says that it accepts writes in its new era.
pub fn Successor.history_if_promoted(self, poll: Poll) -> History? {
  history = try poll.history_as_primary(@server)
  if history.era() >= @era { history } else { none }
}

// How many of the known records the successor may lack.
pub fn Cluster.allowed_lag(self, max_lag: Lag) -> Lag {
  if @is_switching_over() { 0 } else { max_lag }
}

// A successor may have begun its era unseen.
pub fn Cluster.last_era_in_use(self) -> EraNumber {
  if @phase is :promoting(successor) { max(@newest_era, successor.era) } else { @newest_era }
}

// Whether the primary accepts writes, and every other server is a sound copy in contact with it.
pub fn Cluster.is_well(self, poll: Poll) -> Bool {
  not @is_changing_primary()
    and @set_aside.is_empty()
    and @former.shut_out.is_empty()
    and poll.reports.all(report => match report.answer {
      :silent(_) => false
      :answered(:primary(_)) => report.server == @primary
      :answered(:replica(replica)) =>
        report.server != @primary and replica.is_in_contact_with(@primary)
    })
}

// Whether this server counts as one of the primary's copies, even if it doesn't answer.
pub fn Cluster.is_in_service(self, server: Name) -> Bool {
  server != @primary and not @set_aside.has(server) and not @former.shut_out.has(server)
}

// A promotion that stops halfway leaves the successor in an empty era, which isn't held against it.
pub fn Cluster.has_diverged(self, server: Name, history: History) -> Bool {
  claim result == history.has_diverged_from(@known)
    or (not result and @phase is :promoting(successor) and successor.server == server)

  // Even then, each record that it shares with the primary was written in the same era.
  claim every index: Int, record: Int {
    if not result and history.wrote(index, record) and record <= @known.position {
      @known.wrote(index, record) and @known.eras[index] == history.eras[index]
    }
  }

  if not history.has_diverged_from(@known) { return false }
  is_successor = @phase is :promoting(successor) and successor.server == server
  not is_successor or history.up_to_last_record().has_diverged_from(@known)
}

pub fn Cluster.is_sound(self, server: Name, replica: Replica) -> Bool {
  @is_in_service(server) and not @has_diverged(server, replica.history)
}

// An old primary that a switchover shut out has no records of its own, so it can follow the new
// one.
pub fn Cluster.may_rejoin(self, server: Name, replica: Replica) -> Bool {
  @former.retired.has(server)
    and server != @primary
    and not @set_aside.has(server)
    and not @has_diverged(server, replica.history)
}

// The copies that answered, and that may be repointed or promoted.
pub fn Cluster.sound_copies(self, poll: Poll) -> List<Standby> {
  poll.copies().filter(each => @is_sound(each.server, each.replica))
}

pub fn Cluster.is_primary_working(self, poll: Poll) -> Bool {
  poll.writers().has(@primary) and not @set_aside.has(@primary)
}

pub fn Cluster.has_second_primary(self) -> Bool {
  @set_aside.any((_, fault) => fault is :suspect(:second_primary))
}

pub fn Cluster.may_have_other_writer(self, poll: Poll) -> Bool {
  @has_second_primary()
    or not @former.revived.is_empty()
    or poll.writers().any(server => server != @primary)
}

// Whether there's a sign that the primary shouldn't be followed, as when a person has replaced it.
pub fn Cluster.is_primary_in_doubt(self, poll: Poll) -> Bool {
  if @is_primary_working(poll) { return false }
  poll.is_copy(@primary) or @set_aside.has(@primary) or @has_second_primary()
}
