// What is to be done in one building.
import ./names { Name }
import ./ordering
import ./placement { Location, Obstacle }
import ./routes { Route }
import ./scoring { Match }
import ./tree { Folder }

// Why a folder belongs where it's going.
pub type Reason = exact_name | answered | scored(Match)

// Takes everything in a folder to its new place, apart from the subfolders in `except`, which
// either have moves of their own or stay put. `brings` names its other subfolders.
pub data Move { route: Route, except: List<Text>, brings: List<Text>, reason: Reason }

// A folder that waits for someone to choose. `matches` has the best first. If there's an obstacle,
// no answer can help.
pub data Question { folder: Folder, at: Location, matches: List<Match>, obstacle: Obstacle? = none }

// Whether its place is known, and it's only held to keep it private.
pub fn Question.is_private(self) -> Bool { @obstacle == :exposure }

pub type Plan {
  pub readonly moves: List<Move> = [],
  pub readonly left_behind: List<List<Name>> = [],  // they stay, though a folder above them moves
  pub readonly vacated: List<List<Name>> = [],  // to remove if the moves empty them, deepest first
  pub readonly creations: List<List<Name>> = [],
  pub readonly questions: List<Question> = [],
}
  // No move takes a waiting folder, or any part of one.
  claim every move in @moves {
    every question in @questions { not disturbs(move, question.at.path) }
  }

  claim ordering.is_in_order(@moves)

// Whether a move takes the files that are directly in the folder at `path`.
spec fn takes(move: Move, path: [Name]) -> Bool {
  from = move.route.from
  from.size <= path.size
    and (every at in 0..from.size { from[at].text == path[at].text })
    and (path.size == from.size or not move.except.has(path[from.size].text))
}

// No move carries off a file that an earlier one brought, however far `below` its folder it is.
pub proof fn no_file_moves_twice(planned: Plan, earlier: Size, later: Size, below: [Name]) {
  require earlier < later < planned.moves.size
  require below.is_empty() or planned.moves[earlier].brings.has(below[0].text)
  claim not takes(planned.moves[later], planned.moves[earlier].route.to + below)
}

pub fn Plan.empty() -> Plan { Plan {} }

pub fn Plan.changes_nothing(self) -> Bool {
  @moves.is_empty() and @vacated.is_empty() and @creations.is_empty()
}

fn disturbs(move: Move, path: [Name]) -> Bool {
  from = move.route.from
  for at in 0..min(from.size, path.size) {
    if from[at].text != path[at].text { return false }
  }

  path.size <= from.size or not move.except.has(path[from.size].text)
}

pub fn Plan.new(
  take moves: List<Move>,
  take left_behind: List<List<Name>>,
  take vacated: List<List<Name>>,
  take creations: List<List<Name>>,
  take questions: List<Question>,
) -> Plan {
  ordered = ordering.in_order(moves)
  if ordered.any(move => questions.any(question => disturbs(move, question.at.path))) {
    panic("the planner would move a folder that's waiting for an answer")
  }

  Plan { moves: ordered, left_behind, vacated, creations, questions }
}
