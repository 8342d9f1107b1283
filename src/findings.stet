// What the planner has decided about a folder and all that's in it.
import ./known_apartments { Sighting }
import ./names { Name }
import ./plan { Move, Question }
import ./routes { path_text }
import ./scoring { Match }

pub data Findings {
  goes_with_parent: Bool = false,
  moves: List<Move> = [],
  staying: List<List<Name>> = [],  // the folders that keep something where it is, unasked
  vacated: List<List<Name>> = [],
  questions: List<Question> = [],
  filled: Set<Text> = Set(),       // the paths that will exist after the moves
  sightings: List<Sighting> = [],  // of the apartments that will have a folder
}

pub fn Findings.add(edit self, take other: Findings) {
  @moves.append(take other.moves)
  @staying.append(take other.staying)
  @vacated.append(take other.vacated)
  @questions.append(take other.questions)
  @filled.add_all(other.filled)
  @sightings.append(take other.sightings)
}

pub fn Findings.fill(edit self, path: [Name]) {
  for depth in 1..=path.size { @filled.add(path_text(path[..depth])) }
}

// Gives a match as the reason for the move that it would have made, if there's such a move.
pub fn Findings.credit(edit self, best: Match) {
  if edit @moves.first_where(move => move.route == best.placement.route) is some(move) {
    move.reason = :scored(best)
  }
}

pub fn Findings.ties(self) -> List<Question> {
  @questions.filter(each => scoring.is_tie(each.matches))
}

// Whether any folder's place was found, even if it's one of two or the folder can't go there.
pub fn Findings.recognizes_any(self) -> Bool {
  not @moves.is_empty() or @questions.any(each => {
    scoring.is_tie(each.matches) or each.obstacle is some(:exposure | :has_outline)
  })
}
