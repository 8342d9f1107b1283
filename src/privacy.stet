// Whom a folder is private to, and when a file may leave it.

// Who may enter a private folder, by the id of a user or of a group.
pub type Audience = owner(Int) | group(Int)

const others_may_enter = 0o001
const group_may_enter = 0o010

// Returns none for a folder that isn't private.
pub fn audience_of(mode: Int, user: Int, group: Int) -> Audience? {
  if (mode & others_may_enter) != 0 { return none }
  if (mode & group_may_enter) != 0 { :group(group) } else { :owner(user) }
}

fn is_no_wider(now: Audience, was: Audience) -> Bool {
  now == was or (now is :owner(_) and was is :group(_))
}

// Whether a file may go from one path to another, given the audiences of the folders on each.
pub fn is_kept(was: [Audience], now: [Audience]) -> Bool {
  // What was private is never open to everyone, and what was one person's is still that person's.
  claim if result and not was.is_empty() { not now.is_empty() }
  claim if result {
    every audience in was {
      if audience is :owner(_) { now.has(audience) }
    }
  }

  // What was one group's doesn't pass to another.
  claim if result and (every audience in now { audience is :group(_) }) {
    every audience in was { now.has(audience) }
  }

  // A file that's as private as it was is never refused.
  claim if (every audience in was { now.has(audience) }) { result }

  was.all(old_one => now.any(new_one => is_no_wider(new_one, old_one)))
}

// The audiences on a path that goes on into one more folder.
pub fn entering(above: [Audience], folder: Audience?) -> List<Audience> {
  if folder is some(audience) { copy above + [audience] } else { copy above }
}

test "only the right to enter counts" {
  expect audience_of(each(0o755, 0o701, 0o1777), 5, 6) is none
  expect audience_of(each(0o770, 0o710, 0o2754), 5, 6) == :group(6)
  expect audience_of(each(0o700, 0o766, 0), 5, 6) == :owner(5)
}

test "any owner will do for a group, but no group for an owner" {
  expect is_kept([:group(1)], [:group(2), :owner(2)])
  expect not is_kept([:owner(1)], [:group(1), :owner(2)])
  expect not is_kept([:group(1), :group(2)], [:group(1)])
}
