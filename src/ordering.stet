// Puts a building's moves in an order in which none carries off what another has brought.
import unicode
import ./names { Name }
import ./plan { Move }
import ./routes

// Each of these moves has to wait for another of them, as when two folders would trade places.
pub data Deadlock { moves: List<Move> }

fn is_same_name(a: Str, b: Str, ignores_case: Bool) -> Bool {
  a == b or (ignores_case and unicode.equals_no_case(a, b))
}

// Whether either path is the other, or is inside it.
fn overlap(a: [Name], b: [Name], ignores_case: Bool) -> Bool {
  for at in 0..min(a.size, b.size) {
    if not is_same_name(a[at].text, b[at].text, ignores_case) { return false }
  }

  true
}

// Whether `first` may put something where `second` would then pick it up.
pub fn feeds(first: Move, second: Move) -> Bool {
  to = first.route.to
  from = second.route.from
  if not overlap(to, from, true) { return false }

  // The disk may ignore case. But on such a disk, a move from "photos" to "Photos" goes nowhere.
  ignores_case = from.size != second.route.to.size or not overlap(from, second.route.to, true)
  if not overlap(to, from, ignores_case) { return false }
  if to.size > from.size { return not second.except.has(to[from.size].text) }
  to.size == from.size
    or first.brings.any(name => is_same_name(name, from[to.size].text, ignores_case))
}

pub spec fn is_in_order(moves: [Move]) -> Bool {
  every later in 0..moves.size {
    every earlier in 0..later { not feeds(moves[earlier], moves[later]) }
  }
}

fn must_wait(pending: [Move], at: Size) -> Bool {
  claim result
    == any other in 0..pending.size { other != at and feeds(pending[at], pending[other]) }

  for other, move in pending {
    if other != at and feeds(pending[at], move) { return true }
  }

  false
}

fn next_move(pending: [Move]) -> Size? {
  claim if result is some(at) { at < pending.size and not must_wait(pending, at) }

  // A section's own folder keeps its permissions only if it's in place before others go into it.
  for at, move in pending {
    is_early = pending.any(other => routes.is_inside(move.route.to, other.route.to))
    if not is_early and not must_wait(pending, at) { return at }
  }

  for at, move in pending {
    if pending.any(other => feeds(other, move)) and not must_wait(pending, at) { return at }
  }

  none
}

pub fn in_order(take moves: List<Move>) -> List<Move> {
  claim if succeeds { is_in_order(result) and result.size == (old moves).size }

  moves.sort_by(move => move.route.to.size)
  var ordered = List<Move>()
  while next_move(moves) is some(at) {
    invariant every done in ordered {
      every pending in moves { not feeds(done, pending) }
    }

    ordered.push(moves.remove(at))
  }

  if moves.is_empty() { return ordered }

  var stuck = List<Move>()
  for at, move in moves {
    if must_wait(moves, at) { stuck.push(move) }
  }

  fail Deadlock { moves: stuck }
}
