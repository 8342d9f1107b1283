// Works down through a building's folders, and decides what happens to each.
import ./answers { Answer, Decision }
import ./fit
import ./known_apartments { KnownApartments, Sighting }
import ./mixups
import ./names { Name }
import ./numbered_lists
import ./outline { Outline, SectionId, top }
import ./own_answers { OwnAnswers }
import ./placement { Location, Obstacle, Placement, place }
import ./plan { Move, Plan, Question, Reason }
import ./rehearsal
import ./routes { path_text }
import ./scoring { Match }
import ./spelling
import ./tenants
import ./tree { Folder }
import ./verdicts
import ./findings { Findings }

// A folder such as Misc is sorted twice if it follows a hint, and so is each one inside it. Below
// this depth it's asked about instead, or one that was copied into itself could take days.
const max_hinted_wrapper_depth = 8

fn held(folder: Folder, at: Location, obstacle: Obstacle) -> Findings {
  Findings { questions: [Question { folder, at, matches: [], obstacle }] }
}

data Planner {
  standard: read Outline,
  building: read Folder,
  hints: [Answer],
  own: read OwnAnswers,
  blocked: read Map<Text, Obstacle>,  // by path, the folders whose moves can't be made
  known: read KnownApartments,
  looks_past_tenants: Bool = true,
  // The paths that get filled if nothing leaves a lowest-level section. While this is none, nothing
  // does.
  filled_without_digging: Set<Text>? = none,
}

pub fn plan_building(standard: Outline, building: Folder, hints: [Answer] = []) -> Plan {
  claim if fit.fits(standard, building) { result.changes_nothing() and result.questions.is_empty() }
  claim if rehearsal.exposed_folders(building, result.moves) returns exposed { exposed.is_empty() }

  if fit.fits(standard, building) { return Plan.empty() }
  listed = known_apartments.with_lettered_apartments(standard, building)
  local = fit.localized(standard, building)
  var blocked = Map<Text, Obstacle>(), known = KnownApartments.named_in(listed)
  var postponed = Set<Text>()
  loop {
    var found = survey(local, listed, hints, blocked, edit known)
    found.moves.sort_by(move => postponed.has(path_text(move.route.from)))
    creations = fit.required_paths(local, Set.of(found.sightings.map(each => each.number)))
      .filter(path => not found.filled.has(path_text(path)))
    left_behind = found.staying.filter(path => {
      found.moves.any(move => routes.is_inside(path, move.route.from))
    })

    planned = Plan(
      found.moves, left_behind, found.vacated, creations, found.questions,
    ) catch deadlock {
      for move in deadlock.moves { blocked[path_text(move.route.from)] = :deadlock }
      continue
    }

    exposed = rehearsal.exposed_folders(building, planned.moves)
    if exposed.is_empty() { return planned }

    // Each is tried once more after its peers, since one of them may make the section private.
    for path in exposed {
      if postponed.has(path) { blocked[path] = :exposure } else { postponed.add(path) }
    }
  }
}

// One folder can explain another: Units/101 shows that "101 photos" is an apartment's. So this
// starts again until it finds no more apartments, and leaves the next run nothing new to learn.
fn survey(
  standard: Outline,
  building: Folder,
  hints: [Answer],
  blocked: Map<Text, Obstacle>,
  edit known: KnownApartments,
) -> Findings {
  own = OwnAnswers(standard, building, hints)
  known.forget_tenants()  // A tenant's folder may be sorted otherwise, now that more is blocked.
  loop {
    var planner = Planner { standard, building, hints, own, blocked, known }

    // A folder is only dug out of a lowest-level section if the building would lack it otherwise.
    // So each round sorts twice: once with no digging, to see what gets filled, and then in
    // earnest.
    planner.filled_without_digging = planner.sort_building().filled
    found = planner.sort_building()
    if not known.learn(found.sightings) { return found }
  }
}

fn Planner.sort_building(self) -> Findings {
  @sort_subfolders(@building, Location { path: [], parent: top }, top, none).0
}

// Sorts what's in a folder that stands for `section`. `goes_to` is where that folder is going, if
// it takes its contents along. Also returns the subfolders that don't go with it.
fn Planner.sort_subfolders(
  self,
  folder: Folder,
  at: Location,
  section: SectionId,
  goes_to: Text?,
) -> (Findings, List<Text>) {
  var found = Findings {}, except = List<Text>()
  is_owned_by_manager = goes_to is not none and @standard.sections[section].is_leaf()
  expects_apartments = placement.is_among_apartments(@standard, section)
    or (@standard.sections[section].needs_apartment and at.apartment() is none)
  inner_names = if expects_apartments {
    folder.folders.map(inner => inner.name)
  } else {
    numbered_lists.unnumbered_names(@standard, folder, at, @known.shown_plainly)
  }

  for index, name in take inner_names {
    inner = folder.folders[index]
    inner_at = @locate(
      inner,
      Location { path: copy at.path + [name], parent: section },
      @known.shown_plainly,
    )
    nameless = @past_tenant(inner, inner_at, is_in_section: goes_to is not none)
    carried_to = goes_to.map(path => "{path}/{inner.name.text}")
    inner_found = if is_owned_by_manager {
      @dig_out(inner, nameless else @confirmed_by_tenants(inner, inner_at))
        else @carry(inner, inner_at, carried_to)
    } else if nameless is some(nameless_at) {
      @sort_tenants_folder(inner, inner_at, nameless_at)
    } else if @has_letters_for_tenant(inner, inner_at, is_in_section: goes_to is not none) {
      held(inner, inner_at, :unclear_apartment)
    } else {
      @sort(inner, @confirmed_by_tenants(inner, inner_at), carried_to)
    }

    if not inner_found.goes_with_parent { except.push(inner.name.text) }
    found.add(inner_found)
  }

  (found, except)
}

// A folder that isn't sorted goes with its parent, but for what an answer has sent elsewhere.
fn Planner.carry(self, folder: Folder, at: Location, carried_to: Text?) -> Findings {
  if @own.decision_for(folder, at) is some(:go(placement)) and at.obstacle() is none {
    return @settle(folder, at, placement, :answered, carried_to)
  }

  var (found, except) = @carry_subfolders(folder, at, carried_to)
  found.goes_with_parent = except.is_empty()
  if not found.goes_with_parent { found.staying.push(at.path) }
  found
}

// Also returns the subfolders that don't go along.
fn Planner.carry_subfolders(
  self,
  folder: Folder,
  at: Location,
  goes_to: Text?,
) -> (Findings, List<Text>) {
  var found = Findings {}, except = List<Text>()
  for inner in folder.folders {
    if not @own.may_reach_into(inner) { continue }
    inner_at = at.of_subfolder(inner)
    inner_found = @carry(inner, inner_at, goes_to.map(path => "{path}/{inner.name.text}"))
    if not inner_found.goes_with_parent { except.push(inner.name.text) }
    found.add(inner_found)
  }

  (found, except)
}

// Marks a number that stands without a word such as "Apt" as an apartment's, if that's clear.
fn Planner.locate(self, folder: Folder, take at: Location, known: Set<Text>) -> Location {
  number = at.possible_apartment(@standard) else return at
  id = @standard.apartment_section() else return at
  if @standard.child_named(at.parent, folder.name) == id { return at.as_apartment(number) }
  if mixups.may_be_date(at, number) or mixups.holds_other_apartment(folder, number) { return at }

  is_alone = at.name().words.is_empty()
  is_expected = at.expects_apartment(@standard)
  is_confirmed = known.has(number)
    or (is_alone and scoring.has_subsections_of(@standard, folder, @standard.sections[id]))

  if (is_alone and is_expected) or (names.is_distinctive(number) and is_confirmed) {
    at.as_apartment(number)
  } else {
    at
  }
}

// The folder's location as it would be without a tenant's name. Saved answers come first.
fn Planner.past_tenant(self, folder: Folder, at: Location, is_in_section: Bool) -> Location? {
  // No name is looked past if the building has another sort of that number.
  claim if result is not none {
    tenants.look_past(@standard, folder, at, is_in_section) is some(name)
      and not mixups.tenant_has_rival(@standard, @building, folder, name)
  }

  if not @looks_past_tenants { return none }
  name = try tenants.look_past(@standard, folder, at, is_in_section)
  if tenants.may_continue_number(name)
      or mixups.tenant_has_rival(@standard, @building, folder, name)
      or @is_answered(folder, at) {
    return none
  }

  @locate(
    folder,
    Location { ..at, path: at.path[..at.path.size - 1] + [name] },
    @known.shown_plainly,
  )
}

// "Apt 5 LL" may be apartment 5LL, whatever a hint says. An answer about it still comes first.
fn Planner.has_letters_for_tenant(self, folder: Folder, at: Location, is_in_section: Bool) -> Bool {
  tenants.look_past(@standard, folder, at, is_in_section) is some(name)
    and tenants.may_continue_number(name)
    and @own.decision_for(folder, at) is none
}

// "Units/101 Lee" shows that "101 Lee pics" is an apartment's, unless an answer has settled that.
fn Planner.confirmed_by_tenants(self, folder: Folder, take at: Location) -> Location {
  is_shown = at.name().numbers.any(number => @known.shown_by_tenants.has(number))
  if @looks_past_tenants and is_shown and not @is_answered(folder, at) {
    @locate(folder, at, @known.shown_by_tenants)
  } else {
    at
  }
}

// Whether an answer is about this folder or its like, or is the evidence that settles it.
fn Planner.is_answered(self, folder: Folder, at: Location) -> Bool {
  choices = answers.choices_for(@hints, at)
  @own.decision_for(folder, at) is not none
    or answers.precedent(@hints, @standard, folder, at) is not none
    or (not choices.is_empty()
      and scoring.clear_winner(scoring.rank(@standard, folder, at, choices)) is not none)
}

// It's scored without the name, but answers and questions know it by the whole of it.
fn Planner.sort_tenants_folder(self, folder: Folder, at: Location, nameless: Location) -> Findings {
  matches = scoring.rank(@standard, folder, nameless, answers.choices_for(@hints, at))
  if verdicts.verdict(@standard, @building, folder, nameless, matches, []) is :scored(best)
      and @settle_by_score(folder, nameless, matches, best, none) is some(found) {
    return found
  }

  Findings { questions: [Question { folder, at, matches }] }
}

// `carried_to` is where the folder would end up if it just went along with its parent.
fn Planner.sort(self, folder: Folder, at: Location, carried_to: Text?) -> Findings {
  chosen = @own.decision_for(folder, at)
  if @standard.child_named(at.parent, folder.name) is some(id)
      and place(@standard, folder, at, id, false) is some(placement)
      and (chosen is not some(:go(_)) or placement.leaves_in_place()) {
    return @settle(folder, at, placement, :exact_name, carried_to)
  }

  if at.obstacle() is some(obstacle) { return held(folder, at, obstacle) }
  if @own.have_placed_all_in(folder, at) { return @carry(folder, at, carried_to) }

  matches = scoring.rank(@standard, folder, at, answers.choices_for(@hints, at))
  if is_wrapper(at.name()) and matches.all(each => each.spelling <= spelling.faint) {
    // If nothing in it is recognized, one question about it beats one for each subfolder.
    // A tenant's folder in it doesn't keep an answer from reaching it.
    ignores_tenants = @looks_past_tenants and @is_answered(folder, at)
    found = if ignores_tenants {
      Planner { ..self, looks_past_tenants: false }.open(folder, at, at.parent)
    } else {
      @open(folder, at, at.parent)
    }

    ties = found.questions.filter(each => scoring.is_tie(each.matches))
    is_recognized = not ties.is_empty()
      or not found.moves.is_empty()
      or found.questions.any(each => each.obstacle is some(:exposure | :has_outline))
    if chosen is none and is_recognized {
      return if ignores_tenants { @open(folder, at, at.parent) } else { found }
    }

    // A tie stays put, so if one was added since the answer, the whole folder waits for it.
    if not ties.is_empty() and chosen is some(decision) and is_move(decision, at, carried_to) {
      return Findings { questions: ties, staying: [at.path] }
    }

    if chosen is none and at.path.size > max_hinted_wrapper_depth {
      return Findings { questions: [Question { folder, at, matches }] }
    }
  }

  if chosen is some(decision) {
    var found = @follow(decision, folder, at, carried_to)

    // If the folder's own name has come to bear its answer out, the move's line shows the scores.
    if matches.first() is some(best)
        and best.spelling >= spelling.two_typos
        and verdicts.verdict(@standard, @building, folder, at, matches, @hints) is :scored(_) {
      found.credit(best)
    }

    return found
  }

  match verdicts.verdict(@standard, @building, folder, at, matches, @hints) {
    :answered(decision) => return @follow(decision, folder, at, carried_to)
    :scored(best) => {
      if @settle_by_score(folder, at, matches, best, carried_to) is some(found) { return found }
    }
    :ask => {}
  }

  Findings { questions: [Question { folder, at, matches }] }
}

fn is_move(decision: Decision, at: Location, carried_to: Text?) -> Bool {
  match decision {
    :go(placement) => not placement.leaves_in_place()
    :keep => carried_to is some(path) and path != path_text(at.path)
    :open => false
  }
}

// Returns none if the folder has to be asked about after all.
fn Planner.settle_by_score(
  self,
  folder: Folder,
  at: Location,
  matches: [Match],
  best: Size,
  carried_to: Text?,
) -> Findings? {
  found = @settle(folder, at, matches[best].placement, :scored(matches[best]), carried_to)
  if found.questions.is_empty() or wins_without_contents(matches, best) { return found }
  if found.moves.is_empty() and found.questions.all(each => each.is_private()) { return found }
  none
}

// What's in a lowest-level section is the manager's own business, and is never asked about. But a
// folder comes out if it's plainly a section that the building lacks, as Insurance/Photos may be.
fn Planner.dig_out(self, folder: Folder, at: Location) -> Findings? {
  filled = try @filled_without_digging
  if at.obstacle() is not none or @own.decision_for(folder, at) is not none { return none }
  if @own.have_filled(at.parent) { return none }  // Someone may have put it here.

  matches = scoring.rank(@standard, folder, at)
  :scored(winner) = verdicts.verdict(@standard, @building, folder, at, matches, []) else return none
  best = matches[winner]

  // 01 Insurance/Finances would become Financials/01 Insurance, which the next run would move back.
  is_leaf = @standard.sections[best.placement.section].is_leaf()
  if not is_leaf and at.path.any(name => name.has_other_number()) { return none }

  section_path = try @standard.path_to(best.placement.section, at.apartment())
  fit_here = scoring.content_evidence(@standard, folder, @standard.sections[at.parent])
  if best.spelling < spelling.two_typos
      or best.contents < fit_here
      or filled.has(path_text(section_path)) {
    return none
  }

  found = @settle(folder, at, best.placement, :scored(best), none)
  if found.questions.is_empty() { return found }
  if found.questions.all(each => each.is_private()) { held(folder, at, :exposure) } else { none }
}

fn Planner.follow(
  self,
  decision: Decision,
  folder: Folder,
  at: Location,
  carried_to: Text?,
) -> Findings {
  match decision {
    :go(placement) => @settle(folder, at, placement, :answered, carried_to)
    :keep => @carry(folder, at, carried_to)
    :open => {
      own_section = if at.name().apartment is none { none } else { @standard.apartment_section() }
      @open(folder, at, own_section else at.parent)
    }
  }
}

// A folder that leaves some questions behind has other contents by the next run. If its contents
// had decided it, that run might decide otherwise, and carry the waiting folders off.
fn wins_without_contents(matches: [Match], best: Size) -> Bool {
  scoring.clear_winner(matches.map(each => Match { ..each, contents: 0 })) == best
}

// Whether a name, such as "Misc" or "2019", has no subject of its own.
fn is_wrapper(name: Name) -> Bool {
  name.apartment is none
    and (name.is_generic or name.words.is_empty())
    and name.numbers.all(number => names.is_year(number))
}

// Sorts the subfolders as if they were in `section`. The folder's loose files stay in it.
fn Planner.open(self, folder: Folder, at: Location, section: SectionId) -> Findings {
  var (found, except) = @sort_subfolders(folder, at, section, none)
  if not folder.files.is_empty() or except.size < folder.folders.size {
    found.staying.push(at.path)
  }

  if not found.moves.is_empty() { found.vacated.push(at.path) }
  found
}

fn Planner.settle(
  self,
  folder: Folder,
  found_at: Location,
  placement: Placement,
  reason: Reason,
  carried_to: Text?,
) -> Findings {
  route = placement.route else return @open(folder, found_at, placement.section)
  at = Location { ..found_at, path: route.from }  // An answer may have made it an apartment.
  section = @standard.sections[placement.section]
  to = path_text(route.to)

  // A folder that someone sent to a lowest-level section goes there whole.
  is_whole = reason is :answered and section.is_leaf()
  var (found, except) = if placement.keeps_name or is_whole {
    @carry_subfolders(folder, at, to)
  } else {
    @sort_subfolders(folder, at, placement.section, to)
  }

  if section.needs_apartment and at.apartment() is some(number) {
    is_in_tenants_folder = at.path.any(name => not name.tenant.is_empty())
    found.sightings.push(Sighting { number, is_in_tenants_folder })
  }

  found.goes_with_parent = except.is_empty() and carried_to == to
  is_leaving = not found.goes_with_parent and path_text(at.path) != to
  is_section = section.is_named(route.to[route.to.size - 1])

  // With nothing left to take, a move only serves to make a missing section in this one's image.
  has_contents = except.is_empty() or except.size < folder.folders.size or folder.files.size > 0
  if has_contents or (is_section and not @building.has_folder(route.to)) {
    if is_leaving {
      if folder.has_outline { return held(folder, at, :has_outline) }
      if @blocked.get(path_text(at.path)) is some(obstacle) { return held(folder, at, obstacle) }
      brings = folder.folders.map(inner => inner.name.text).filter(name => not except.has(name))
      found.moves.insert(0, Move { route, except, brings, reason })
    } else if not found.goes_with_parent {
      found.staying.push(at.path)
    }

    found.fill(route.to)
  } else if @building.has_folder(route.to) {
    found.fill(route.to)
  }

  may_be_emptied = not except.is_empty() and not found.moves.is_empty()
  if may_be_emptied and (is_leaving or not is_section) { found.vacated.push(at.path) }
  found
}
