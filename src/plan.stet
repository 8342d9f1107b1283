// What is to be done in one building.
import ./names { Name }
import ./placement { Location, Obstacle }
import ./routes { Route }
import ./scoring { Match }
import ./tree { Folder }

// Why a folder belongs where it's going.
pub type Reason = exact_name | answered | scored(Match)

// Takes everything in a folder to its new place, apart from the subfolders in `except`, which
// either have moves of their own or stay put.
pub data Move { route: Route, except: List<Text>, reason: Reason }

// A folder that waits for someone to choose. `matches` has the best first. If there's an obstacle,
// no answer can help.
pub data Question { folder: Folder, at: Location, matches: List<Match>, obstacle: Obstacle? = none }

pub type Plan {
  pub readonly moves: List<Move> = [],
  pub readonly vacated: List<List<Name>> = [],  // to remove if the moves empty them, deepest first
  pub readonly creations: List<List<Name>> = [],
  pub readonly questions: List<Question> = [],
}
  // No move takes a waiting folder, or any part of one.
  claim every move in @moves {
    every question in @questions { not disturbs(move, question.at.path) }
  }

pub fn Plan.empty() -> Plan { Plan {} }

pub fn Plan.changes_nothing(self) -> Bool {
  @moves.is_empty() and @vacated.is_empty() and @creations.is_empty()
}

fn disturbs(move: Move, path: [Name]) -> Bool {
  from = move.route.from
  for at in 0..min(from.size, path.size) {
    if from[at].text != path[at].text { return false }
  }

  path.size <= from.size or not move.except.has(path[from.size].text)
}

pub fn Plan.new(
  take moves: List<Move>,
  take vacated: List<List<Name>>,
  take creations: List<List<Name>>,
  take questions: List<Question>,
) -> Plan {
  // A section's own folder has to be in place before others are moved into it.
  moves.sort_by(move => move.route.to.size)
  if moves.any(move => questions.any(question => disturbs(move, question.at.path))) {
    panic("the planner would move a folder that's waiting for an answer")
  }

  Plan { moves, vacated, creations, questions }
}
