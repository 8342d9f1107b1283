// Finds what someone chose for a folder itself, which comes before any hint or score.
import ./answers { Answer, Decision, Hint }
import ./names { Name }
import ./outline { Outline, SectionId }
import ./placement { Location }
import ./routes { path_text }
import ./tree { Folder }

// An answer, and where in the building its folder was. A folder that was in a numbered list then
// had no number.
data Given { answer: Answer, path: List<Name>, had_number: Bool }

// The answers about one building's folders.
pub type OwnAnswers {
  standard: read Outline,
  building: read Folder,
  all: [Hint],
  by_name: Map<Text, List<Given>>,
  filled_sections: Set<SectionId>,
}

pub fn OwnAnswers.new(standard: Outline, building: Folder, all: [Hint]) -> OwnAnswers {
  var by_name = Map<Text, List<Given>>(), filled_sections = Set<SectionId>()
  for hint in all {
    answer = hint.answer
    origin = answer.origin() else continue
    if origin.building != building.name.text { continue }

    path = origin.path(standard)
    if answer.choice is :becomes(section) | :goes_inside(section)
        and not building.has_folder(path)
        and standard.section_at(section) is some(id) {
      filled_sections.add(id)
    }

    had_number = not hint.situation.numbers.is_empty()
    by_name.get_or_insert(path[path.size - 1].text, []).push(Given { answer, path, had_number })
  }

  OwnAnswers { standard, building, all, by_name, filled_sections }
}

// Whether someone chose this section for a folder that has since moved.
pub fn OwnAnswers.have_filled(self, section: SectionId) -> Bool { @filled_sections.has(section) }

// Whether all that's in a folder is where answers have put it, as in the Financials/2019 that's
// made when 2019/Bob goes inside Financials.
pub fn OwnAnswers.have_placed_all_in(self, folder: Folder, at: Location) -> Bool {
  if folder.name.numbers.is_empty() { return false }  // A move makes no other folder on its way.
  if not folder.files.is_empty() or folder.folders.is_empty() { return false }
  folder.folders.all(inner => {
    if not @may_reach_into(inner) { return false }
    inner_at = at.of_subfolder(inner)
    is_placed =
      @decision_for(inner, inner_at) is some(:go(placement)) and placement.leaves_in_place()
    is_placed or @have_placed_all_in(inner, inner_at)
  })
}

// Whether any answer may be about this folder, or about one that's in it.
pub fn OwnAnswers.may_reach_into(self, folder: Folder) -> Bool {
  @by_name.has(folder.name.text) or folder.folders.any(inner => @may_reach_into(inner))
}

pub fn OwnAnswers.decision_for(self, folder: Folder, at: Location) -> Decision? {
  namesakes = try @by_name.get(folder.name.text)
  latest = namesakes.find_last_where(each => each.was_about(folder, at))
    else namesakes.find_last_where(each => @has_brought(each, folder, at))
  given = namesakes[try latest]

  // It keeps the number that it was answered with, though it may be in a numbered list by now.
  var answered_at = at
  if at.name().numbers.is_empty() and given.had_number {
    answered_at.path[at.path.size - 1] = folder.name
  }

  answers.decide(@standard, folder, answered_at, given.answer.choice)
}

// Once an answer has moved its folder away, a new one may be made at that path.
fn Given.was_about(self, folder: Folder, at: Location) -> Bool {
  path_text(@path) == path_text(at.path)
    and (@answer.choice is :keep | :open or @answer.knows_contents_of(folder))
}

// Whether the answer's folder has left its path, and this is where the answer would have led it.
fn OwnAnswers.has_brought(self, given: Given, folder: Folder, at: Location) -> Bool {
  if not given.has_numbers_of(at.path) { return false }
  if @building.folder_at(given.path) is some(there) and given.answer.knows_contents_of(there) {
    return false
  }

  match answers.decide(@standard, folder, at, given.answer.choice) {
    some(:go(placement)) => placement.leaves_in_place()
    some(:keep) => @parent_became(given, @standard.sections[at.parent].path)
    some(:open) | none => false
  }
}

// No move adds a number to a folder's path, though its apartment's folder may repeat one.
fn Given.has_numbers_of(self, path: [Name]) -> Bool {
  path.sum(name => name.numbers.size) <= @path.sum(name => name.numbers.size) + 1
    and path.all(name => name.numbers.all(number => @path.any(was => was.may_have_number(number))))
}

// A kept folder's parent stood for the section all along, or is a Misc that an answer sent there.
fn OwnAnswers.parent_became(self, given: Given, section: Text) -> Bool {
  parent = given.path.get(given.path.size - 2) else return false
  given.answer.situation.parent == section or @all.any(hint => {
    hint.answer.choice == :becomes(section)
      and answers.are_alike(parent.words, hint.situation.words)
  })
}
