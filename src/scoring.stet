// Scores a folder against the standard sections, and decides whether one of them clearly wins.
import ./answers { Choice }
import ./outline { Outline, Section, SectionId, top }
import ./placement { Location, Placement, place }
import ./spelling { Likeness }
import ./tree { Folder }

// What the parent folders, or the contents, add if they agree and take away if they don't.
const weight = 15

// A name with one typo reaches this in the wrong place, and a faint match never does.
const confident_score = 75

// Scores that are closer than this are nearly equal.
const margin = 15

// A name that someone sent to a section from elsewhere counts for this much in place of its
// spelling, so it still needs its parent or its contents to agree.
const hinted_grade = 60

pub data Match {
  placement: Placement,
  spelling: Int,
  parents: Int,
  contents: Int,
  needs_approval: Bool = false,  // however high it scores
}

pub fn Match.score(self) -> Int { @spelling + @parents + @contents }

// The position of the match to act on without asking, if there is one.
pub fn clear_winner(matches: [Match]) -> Size? {
  claim if result is some(at) { at < matches.size and wins(matches, at) }
  claim if result is none {
    every at in 0..matches.size { not wins(matches, at) }
  }

  // If the best match has a close rival, nothing is chosen.
  claim every a, best in matches {
    every b, rival in matches {
      is_best = every other in matches { exact_score(other) <= exact_score(best) }
      if a != b and is_best and exact_score(best) - exact_score(rival) < 15 { result is none }
    }
  }

  best = try matches.find_max_by(each => each.score())
  score = matches[best].score()
  if score < confident_score or matches[best].needs_approval { return none }
  for at, rival in matches {
    if at != best and score - rival.score() < margin { return none }
  }

  best
}

spec fn exact_score(each: Match) -> Int { each.spelling + each.parents + each.contents }

pub spec fn has_close_rival(matches: [Match]) -> Bool {
  any a, best in matches {
    (every other in matches { exact_score(other) <= exact_score(best) })
      and any b, rival in matches { a != b and exact_score(best) - exact_score(rival) < 15 }
  }
}

spec fn wins(matches: [Match], at: Int) -> Bool {
  0 <= at < matches.size
    and exact_score(matches[at]) >= 75
    and not matches[at].needs_approval
    and every other, rival in matches {
      other == at or exact_score(matches[at]) >= exact_score(rival) + 15
    }
}

// Whether the best of these ranked matches would have been good enough, but for the next.
pub fn is_tie(ranked: [Match]) -> Bool {
  [best, next, ..] = ranked else return false
  best.score() >= confident_score and best.score() - next.score() < margin
}

pub fn closest_phrase(words: [Text], section: Section) -> Likeness {
  section.phrases.map(phrase => spelling.likeness(words, phrase)).max_by(each => each.grade)
    else Likeness {}
}

// A name may include the parent section's, as "Maintenance reports" does, or a second name for the
// same section, as "Repairs and maintenance" does.
fn spelling_evidence(standard: Outline, words: [Text], section: Section) -> Likeness {
  var best = closest_phrase(words, section)
  if not best.has_extra_words { return best }

  for outer in standard.sections[section.parent].phrases + section.phrases {
    for inner in section.phrases {
      both = spelling.likeness(words, copy outer + inner)
      if both.grade > max(best.grade, spelling.some_words) { best = both }
    }
  }

  best
}

// "Apt 4" is the apartment's own folder where apartments belong. Anywhere else, it takes its
// subject from its parent, so Leases/Apt 4 is that apartment's lease.
fn apartment_evidence(standard: Outline, at: Location, id: SectionId) -> Likeness {
  section = standard.sections[id]
  if not at.name().words.is_empty() {
    return Likeness { grade: spelling.some_words, has_extra_words: true }
  }

  if section.is_apartment {
    is_expected = standard.is_within(id, at.parent)
    return Likeness { grade: if is_expected { spelling.exact } else { spelling.faint } }
  }

  if at.parent == standard.apartment_section() { return Likeness {} }
  standard.sections[at.parent].phrases
      .map(phrase => closest_phrase(phrase, section))
      .max_by(each => each.grade)
    else Likeness {}
}

// A folder that's merely filed too high up, or elsewhere in its apartment, says nothing either way.
fn parent_evidence(standard: Outline, parent: SectionId, id: SectionId) -> Int {
  if standard.sections[id].parent == parent { return weight }
  is_in_apartment =
    standard.sections[id].needs_apartment and standard.sections[parent].needs_apartment
  if is_in_apartment or standard.is_within(id, parent) { 0 } else { -weight }
}

fn resembles_subsection(standard: Outline, section: Section, folder: Folder) -> Bool {
  section.children.map(id => standard.sections[id]).any(child => {
    if child.is_apartment { return folder.name.may_name_apartment() }
    closest_phrase(folder.name.words, child).grade >= spelling.two_typos
  })
}

// Whether at least half of a folder's subfolders are named like the section's.
pub fn has_subsections_of(standard: Outline, folder: Folder, section: Section) -> Bool {
  alike = folder.folders.count(inner => resembles_subsection(standard, section, inner))
  alike > 0 and alike * 2 >= folder.folders.size
}

pub fn content_evidence(standard: Outline, folder: Folder, section: Section) -> Int {
  if not section.is_leaf() {
    return if has_subsections_of(standard, folder, section) { weight } else { 0 }
  }

  total = folder.tally.values().sum()
  if total == 0 or section.kinds.is_empty() { return 0 }
  expected =
    folder.tally.keys().filter(kind => section.kinds.has(kind)).sum(kind => folder.tally[kind])
  if expected * 3 >= total * 2 { weight } else if expected * 5 <= total { -weight } else { 0 }
}

fn hint_evidence(hints: [Choice], section: Section) -> Likeness {
  for choice in reverse hints {
    if choice is :becomes(path) | :goes_inside(path) and path == section.path {
      return Likeness { grade: hinted_grade, has_extra_words: choice is :goes_inside(_) }
    }
  }

  Likeness {}
}

fn match_with(
  standard: Outline,
  folder: Folder,
  at: Location,
  hints: [Choice],
  id: SectionId,
) -> Match? {
  section = standard.sections[id]
  if section.needs_apartment and at.possible_apartment(standard) is some(number) {
    guess = try match_with(standard, folder, at.as_apartment(number), hints, id)
    return Match { ..guess, needs_approval: true }
  }

  name = at.name()
  names_apartment = name.apartment is not none
  spelled = if names_apartment
      and section.needs_apartment
      and (section.is_apartment or name.words.is_empty()) {
    apartment_evidence(standard, at, id)
  } else {
    spelling_evidence(standard, name.words, section)
  }

  hinted = hint_evidence(hints, section)
  likeness = if hinted.grade > spelled.grade { hinted } else { spelled }
  contents = content_evidence(standard, folder, section)
  if likeness.grade == 0 and contents <= 0 { return none }

  keeps_name = section.is_leaf() and likeness.has_extra_words
  placement =
    try (place(standard, folder, at, id, keeps_name) else place(standard, folder, at, id, false))

  // "Apt 4 lease" is as good as a Lease in Apt 4.
  parent = if names_apartment and not section.is_apartment {
    standard.apartment_section() else at.parent
  } else {
    at.parent
  }

  Match {
    placement,
    spelling: likeness.grade,
    parents: if placement.route is none { -weight } else { parent_evidence(standard, parent, id) },
    contents,
    needs_approval: needs_approval(standard, at, placement, likeness),
  }
}

fn needs_approval(
  standard: Outline,
  at: Location,
  placement: Placement,
  likeness: Likeness,
) -> Bool {
  section = standard.sections[placement.section]
  name = at.name()

  // "Roof photos" loses nothing inside Photos, but "Old units" would be lost in Units.
  loses_name = (likeness.has_extra_words and not placement.keeps_name)
    or (name.has_other_number() and not section.is_leaf())

  // "Apt 4 rear" may not be apartment 4, and "AC unit 2" isn't apartment 2.
  doubts_apartment =
    name.apartment is not none and section.needs_apartment and likeness.has_extra_words
  leaves_apartment = at.apartment() is not none
    and not section.needs_apartment
    and standard.apartment_section() is not none
  loses_name or doubts_apartment or leaves_apartment
}

// Every section that the folder's name or contents suggest, best first. `hints` are the choices
// that people have made for that name.
pub fn rank(standard: Outline, folder: Folder, at: Location, hints: [Choice] = []) -> List<Match> {
  var matches = List<Match>()
  for id in top + 1..standard.sections.size {
    if match_with(standard, folder, at, hints, id) is some(found) { matches.push(found) }
  }

  matches.sort_by(each => -each.score())
  matches
}
