// Finds what someone chose for a folder itself, which comes before any hint or score.
import ./answers { Answer, Decision }
import ./names { Name }
import ./outline { Outline }
import ./placement { Location }
import ./routes { path_text }
import ./tree { Folder }

// An answer, and where in the building its folder was.
data Given { answer: Answer, path: List<Name> }

// The answers about one building's folders.
pub type OwnAnswers { standard: read Outline, by_name: Map<Text, List<Given>> }

pub fn OwnAnswers.new(standard: Outline, building: Folder, all: [Answer]) -> OwnAnswers {
  var by_name = Map<Text, List<Given>>()
  prefix = "{building.name.text}/"
  for answer in all {
    written = (answer.folder else continue).strip_prefix(prefix) else continue
    path = written.split('/').map(text => standard.vocabulary.read(text))
    by_name.get_or_insert(path[path.size - 1].text, []).push(Given { answer, path })
  }

  OwnAnswers { standard, by_name }
}

pub fn OwnAnswers.decision_for(self, folder: Folder, at: Location) -> Decision? {
  namesakes = try @by_name.get(folder.name.text)
  given = try namesakes.last_where(each => each.was_about(folder, at))

  // It keeps the number that it was answered with, though it may be in a numbered list by now.
  var answered_at = at
  if at.name().numbers.is_empty() and not given.answer.situation.numbers.is_empty() {
    answered_at.path[at.path.size - 1] = folder.name
  }

  answers.decide(@standard, folder, answered_at, given.answer.choice)
}

// Once an answer has moved its folder away, a new one may be made at that path.
fn Given.was_about(self, folder: Folder, at: Location) -> Bool {
  path_text(@path) == path_text(at.path)
    and (@answer.choice is :keep | :open or @answer.knows_contents_of(folder))
}
