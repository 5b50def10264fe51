// The primaries that the steward has shut out, until they rejoin. Only this module changes how one
// of them stands.
import ./poll { Name, Poll }

// Each set has an order of its own, which shows in the saved state, the log and the commands.
pub type FormerPrimaries {
  pub readonly shut_out: Set<Name> = Set(),
  // those that a switchover shut out, which may be repointed
  pub readonly retired: Set<Name> = Set(),
  // those that have since said that they accept writes, and may still be doing so
  pub readonly revived: Set<Name> = Set(),
}
  claim every server in @retired { @shut_out.has(server) }
  claim every server in @revived { @shut_out.has(server) }

pub FormerPrimaries is Equal

pub fn FormerPrimaries.new() -> FormerPrimaries { FormerPrimaries {} }

// A saved state may name a server as retired that isn't shut out, which counts for nothing.
pub fn FormerPrimaries.from_saved(
  take shut_out: Set<Name>,
  take retired: Set<Name>,
  take revived: Set<Name>,
) -> FormerPrimaries {
  proved require every server in revived { shut_out.has(server) }
  claim identical(result.shut_out, shut_out) and identical(result.revived, revived)
  claim if every server in retired { shut_out.has(server) } {
    result.retired.keys() == retired.keys()
  }

  retired.retain(server => shut_out.has(server))
  FormerPrimaries { shut_out, retired, revived }
}

// The driver has confirmed it, for the first time or again.
pub fn FormerPrimaries.note_shut_out(edit self, server: Name) {
  @shut_out.add(server)
  @revived.swap_remove(server)
}

pub fn FormerPrimaries.retire(edit self, server: Name) {
  proved require @shut_out.has(server)

  @retired.add(server)
}

// One is revived when it says that it accepts writes, and stays so while it's silent.
pub fn FormerPrimaries.observe_revivals(edit self, poll: Poll) {
  claim every server: Name {
    @revived.has(server)
      == (((old @revived).has(server) or (@shut_out.has(server) and poll.writers().has(server)))
        and not poll.is_copy(server))
  }

  claim every each in poll.copies() { not @revived.has(each.server) }

  @revived.extend(poll.writers().filter(server => @shut_out.has(server)))
  for each in poll.copies() { @revived.swap_remove(each.server) }
}

// It has rejoined as a copy, or has become the primary.
pub fn FormerPrimaries.release(edit self, server: Name) {
  claim every other: Name {
    @shut_out.has(other) == (other != server and (old @shut_out).has(other))
      and @retired.has(other) == (other != server and (old @retired).has(other))
      and @revived.has(other) == (other != server and (old @revived).has(other))
  }

  if not @shut_out.has(server) { return }
  @shut_out.swap_remove(server)
  @retired.retain(other => other != server)
  @revived.swap_remove(server)
}

// Forgets those that no --server option names any more, but for a primary that's being replaced.
pub fn FormerPrimaries.forget_removed(edit self, poll: Poll, primary: Name) {
  @shut_out.retain(server => server == primary or poll.has(server))
  @retired.retain(server => @shut_out.has(server))
  @revived.retain(server => poll.has(server))
}
