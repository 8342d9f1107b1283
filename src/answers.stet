// What people have answered, and what that suggests for other folders.
import crc
import json { Json }
import ./dates
import ./kinds { Kind }
import ./names { Name }
import ./outline { Outline, top }
import ./placement { Location, Placement, place }
import ./routes { path_text }
import ./spelling
import ./tree { Folder }

// An answer remembers each of a folder's subfolders, but only this many of its loose files.
const remembered_file_count = 5

// A section is saved by its path, so that answers outlast edits to the outline.
pub type Choice =
  | becomes(Text)
  | goes_inside(Text)
  | keep  // it stays in its parent, wherever that goes
  | open  // its subfolders are sorted one by one

// All that a hint knows of a folder. Numbers are left out, so that one answer can serve for every
// year or apartment.
pub data Situation {
  words: List<Text>,
  numbers: List<NumberKind> = [],
  parent: Text,
  has_subfolders: Bool = false,
  mostly: Kind? = none,
}

pub type NumberKind = apartment | year | other | date

// Older answers lack the last field, or the last two.
pub data Answer {
  situation: Situation,
  choice: Choice,
  folder: Text? = none,     // the path that was asked about, from the building's name on
  held: List<u32>? = none,  // checksums of some names that were in it, since those may be private
}

pub Answer is Json { is_saved = true }

fn number_kinds(at: Location) -> List<NumberKind> {
  at.name().numbers.map(number => {
    if at.name().apartment == number { return NumberKind.apartment }
    if dates.first_part_is_year(number) { return NumberKind.year }
    if at.may_be_date(number) { NumberKind.date } else { NumberKind.other }
  })
}

pub fn situation_of(standard: Outline, folder: Folder, at: Location) -> Situation {
  name = at.name()
  Situation {
    words: if name.words.is_empty() and name.numbers.is_empty() { [name.text] } else { name.words },
    numbers: number_kinds(at),
    parent: standard.sections[at.parent].path,
    has_subfolders: not folder.folders.is_empty(),
    mostly: folder.tally.keys().sorted_by(kind => Int(kind)).max_by(kind => folder.tally[kind]),
  }
}

pub fn Answer.new(
  standard: Outline,
  building: Str,
  folder: Folder,
  at: Location,
  choice: Choice,
) -> Answer {
  inside =
    folder.folders.map(inner => inner.name.text) + folder.files.first_items(remembered_file_count)
  Answer {
    situation: situation_of(standard, folder, at),
    choice,
    folder: "{building}/{path_text(at.path)}",
    held: inside.map(name => crc.crc32(0, name)),
  }
}

// Whether a folder has any of what this answer's had, as far as that's known.
pub fn Answer.knows_contents_of(self, folder: Folder) -> Bool {
  held = @held else return true
  inside = folder.folders.map(inner => inner.name.text) + folder.files
  held.is_empty() or inside.any(name => held.has(crc.crc32(0, name)))
}

// The two parts of `Answer.folder`.
pub data Origin { building: Str, written_path: Str }

pub fn Answer.origin(self) -> Origin? {
  (building, rest) = (try @folder).cut('/')
  Origin { building, written_path: try rest }
}

pub fn Origin.path(self, standard: Outline) -> List<Name> {
  @written_path.split('/').map(text => standard.vocabulary.read(text))
}

// An answer as a run holds it. Folders are compared with this `situation`, and not with the
// answer's own, which has to stay as it was saved so that an undo can find it.
pub type Hint { pub readonly answer: Answer, pub readonly situation: Situation }

pub fn Hint.just_given(take answer: Answer) -> Hint {
  situation = copy answer.situation
  Hint { answer, situation }
}

// Older answers call a date's kind `other`, so this finds it again from the folder's path.
pub fn Hint.from_saved(take answer: Answer, standard: Outline) -> Hint {
  var situation = copy answer.situation
  if situation.numbers.has(:other) and answer.origin() is some(origin) {
    situation.numbers = number_kinds(Location { path: origin.path(standard), parent: top })
  }

  Hint { answer, situation }
}

// What a Choice comes to for one folder.
pub type Decision = go(Placement) | keep | open

// Returns none if the choice isn't possible for this folder.
pub fn decide(standard: Outline, folder: Folder, at: Location, choice: Choice) -> Decision? {
  match choice {
    :becomes(path) | :goes_inside(path) => {
      section = try standard.section_at(path)
      :go(try place(standard, folder, at, section, choice is :goes_inside(_)))
    }
    :keep => :keep
    :open => if folder.folders.is_empty() { none } else { :open }
  }
}

pub fn are_alike(a: [Text], b: [Text]) -> Bool { a == b or spelling.is_near(a, b) }

fn suits_files(standard: Outline, choice: Choice, mostly: Kind?) -> Bool {
  (:becomes(path) | :goes_inside(path)) = choice else return true
  expected = standard.sections[standard.section_at(path) else return false].kinds
  expected.is_empty() or expected.has(mostly else return true)
}

// What this answer says about a folder with a similar name in the same place, if anything.
fn Hint.advice(self, standard: Outline, now: Situation) -> Choice? {
  // A folder that was put inside its parent has arrived.
  has_arrived = @answer.choice is :goes_inside(path) and path == now.parent
  if not has_arrived and @situation.parent != now.parent { return none }
  if @situation.numbers != now.numbers or not are_alike(now.words, @situation.words) { return none }
  if has_arrived { return :keep }
  if @situation.mostly != now.mostly and not suits_files(standard, @answer.choice, now.mostly) {
    return none
  }

  @answer.choice
}

// Whether an answer is about a folder like this one, and comes to this decision.
pub spec fn supports(
  hint: Hint,
  decision: Decision,
  standard: Outline,
  folder: Folder,
  at: Location,
) -> Bool {
  now = situation_of(standard, folder, at)
  is_followed = hint.situation.parent == now.parent
    and decide(standard, folder, at, hint.answer.choice) == decision
  has_arrived =
    hint.answer.choice is :goes_inside(path) and path == now.parent and decision is :keep
  hint.situation.numbers == now.numbers
    and are_alike(now.words, hint.situation.words)
    and (is_followed or has_arrived)
}

// What the answers about other folders settle about this one. Those for just such a folder come
// before those for similar folders, and in either case they have to agree.
pub fn precedent(hints: [Hint], standard: Outline, folder: Folder, at: Location) -> Decision? {
  claim if result is some(decision) {
    any hint in hints { supports(hint, decision, standard, folder, at) }
  }

  now = situation_of(standard, folder, at)
  exact = hints.filter(hint => hint.situation == now).map(hint => hint.answer.choice)
  choices = if exact.is_empty() {
    hints.filter_map(hint => hint.advice(standard, now))
  } else {
    exact
  }

  possible = choices.filter(choice => decide(standard, folder, at, choice) is not none)
  first = try possible.first()
  if possible.all(choice => choice == first) { decide(standard, folder, at, first) } else { none }
}

// Whether one name has only dates, and the other has a number that isn't one.
fn differ_as_dates(a: [NumberKind], b: [NumberKind]) -> Bool {
  not a.is_empty()
    and not b.is_empty()
    and a.all(kind => kind is :year | :date) != b.all(kind => kind is :year | :date)
}

// The choices that were made for this folder's name, wherever that was.
pub fn choices_for(hints: [Hint], at: Location) -> List<Choice> {
  name = at.name()
  if name.is_generic or name.words.is_empty() { return [] }
  hints
    .filter(hint => {
      are_alike(name.words, hint.situation.words)
        and not differ_as_dates(number_kinds(at), hint.situation.numbers)
    })
    .map(hint => hint.answer.choice)
}

// If an earlier run was given the very same answer, that one stays.
pub fn without(answers: [Answer], forgotten: [Answer]) -> List<Answer> {
  var kept = copy answers
  for answer in forgotten {
    if kept.find_last_where(each => each == answer) is some(at) { _ = kept.remove(at) }
  }

  kept
}
