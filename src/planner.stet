// Works down through a building's folders, and decides what happens to each. `Planner.sort` has the
// rules in their order.
import ./answers { Decision, Hint }
import ./dates
import ./findings { Findings }
import ./fit
import ./known_apartments { KnownApartments, Sighting }
import ./mixups
import ./names { Name }
import ./numbered_lists
import ./outline { Outline, SectionId, top }
import ./own_answers { OwnAnswers }
import ./placement { Location, Obstacle, Placement, place }
import ./plan { Move, Plan, Question, Reason }
import ./rehearsal
import ./routes { path_text }
import ./scoring { Match }
import ./spelling
import ./tenants
import ./tree { Folder }
import ./verdicts

// A folder such as Misc is sorted twice if it follows a hint, and so is each one inside it. Below
// this depth it's asked about instead, or one that was copied into itself could take days.
const max_hinted_wrapper_depth = 8

data Planner {
  standard: read Outline,
  building: read Folder,
  hints: [Hint],
  own: read OwnAnswers,
  blocked: read Map<Text, Obstacle>,  // by path, the folders whose moves can't be made
  known: read KnownApartments,
  looks_past_tenants: Bool = true,
  // The paths that get filled if nothing leaves a lowest-level section. While this is none, nothing
  // does.
  filled_without_digging: Set<Text>? = none,
}

// A folder that the planner has come to.
data Visit {
  folder: read Folder,
  at: Location,
  carried_to: Text?,  // where it would end up with its parent, unless that's opened, as a Misc is
  own_answer: Decision?,  // what someone chose for this very folder
}

fn Visit.held(self, obstacle: Obstacle) -> Findings {
  Findings { questions: [Question { folder: @folder, at: @at, matches: [], obstacle }] }
}

fn Visit.asked(self, take matches: List<Match>) -> Findings {
  Findings { questions: [Question { folder: @folder, at: @at, matches }] }
}

// Whether its parent stands for a section, and isn't a folder such as Misc.
fn Visit.is_in_section(self) -> Bool { @carried_to is not none }

fn Visit.is_moved_by(self, decision: Decision) -> Bool {
  match decision {
    :go(placement) => not placement.leaves_in_place()
    :keep => @carried_to is some(path) and path != path_text(@at.path)
    :open => false
  }
}

pub fn plan_building(standard: Outline, building: Folder, hints: [Hint] = []) -> Plan {
  claim if fit.fits(standard, building) { result.changes_nothing() and result.questions.is_empty() }
  claim if rehearsal.exposed_folders(building, result.moves) returns exposed { exposed.is_empty() }

  if fit.fits(standard, building) { return Plan.empty() }
  listed = known_apartments.with_lettered_apartments(standard, building)
  local = fit.localized(standard, building)
  var blocked = Map<Text, Obstacle>(), known = KnownApartments.named_in(listed)
  var postponed = Set<Text>()
  loop {
    var found = survey(local, listed, hints, blocked, edit known)
    found.moves.sort_by(move => postponed.has(path_text(move.route.from)))
    creations = fit.required_paths(local, Set.of(found.sightings.map(each => each.number)))
      .filter(path => not found.filled.has(path_text(path)))
    left_behind = found.staying.filter(path => {
      found.moves.any(move => routes.is_inside(path, move.route.from))
    })

    planned = Plan(
      found.moves, left_behind, found.vacated, creations, found.questions,
    ) catch deadlock {
      for move in deadlock.moves { blocked[path_text(move.route.from)] = :deadlock }
      continue
    }

    exposed = rehearsal.exposed_folders(building, planned.moves)
    if exposed.is_empty() { return planned }

    // Each is tried once more after its peers, since one of them may make the section private.
    for path in exposed {
      if postponed.has(path) { blocked[path] = :exposure } else { postponed.add(path) }
    }
  }
}

// One folder can explain another: Units/101 shows that "101 photos" is an apartment's. So this
// starts again until it finds no more apartments, and leaves the next run nothing new to learn.
fn survey(
  standard: Outline,
  building: Folder,
  hints: [Hint],
  blocked: Map<Text, Obstacle>,
  edit known: KnownApartments,
) -> Findings {
  own = OwnAnswers(standard, building, hints)
  known.forget_tenants()  // A tenant's folder may be sorted otherwise, now that more is blocked.
  loop {
    var planner = Planner { standard, building, hints, own, blocked, known }

    // A folder is only dug out of a lowest-level section if the building would lack it otherwise.
    // So each round sorts twice: once with no digging, to see what gets filled, and then in
    // earnest.
    planner.filled_without_digging = planner.sort_building().filled
    found = planner.sort_building()
    if not known.learn(found.sightings) { return found }
  }
}

fn Planner.sort_building(self) -> Findings {
  @sort_subfolders(@building, Location { path: [], parent: top }, top, none).0
}

// Sorts what's in a folder that stands for `section`. `goes_to` is where that folder is going, if
// it takes its contents along. Also returns the subfolders that don't go with it.
fn Planner.sort_subfolders(
  self,
  folder: Folder,
  at: Location,
  section: SectionId,
  goes_to: Text?,
) -> (Findings, List<Text>) {
  var found = Findings {}, except = List<Text>()
  is_lowest_section = goes_to is not none and @standard.sections[section].is_leaf()
  expects_apartments = placement.is_among_apartments(@standard, section)
    or (@standard.sections[section].needs_apartment and at.apartment() is none)
  inner_names = if expects_apartments {
    folder.folders.map(inner => inner.name)
  } else {
    numbered_lists.unnumbered_names(@standard, folder, at, @known.shown_plainly)
  }

  for index, name in take inner_names {
    inner = folder.folders[index]
    inner_at = Location { path: copy at.path + [name], parent: section }
    visit = @visit(inner, @locate(inner, inner_at, @known.shown_plainly), goes_to)
    inner_found = if is_lowest_section { @sort_in_lowest_section(visit) } else { @sort(visit) }
    if not inner_found.goes_with_parent { except.push(inner.name.text) }
    found.add(inner_found)
  }

  (found, except)
}

// This is `sort_subfolders` for a folder that goes whole.
fn Planner.carry_subfolders(
  self,
  folder: Folder,
  at: Location,
  goes_to: Text?,
) -> (Findings, List<Text>) {
  var found = Findings {}, except = List<Text>()
  for inner in folder.folders {
    if not @own.may_reach_into(inner) { continue }
    inner_found = @carry(@visit(inner, at.of_subfolder(inner), goes_to))
    if not inner_found.goes_with_parent { except.push(inner.name.text) }
    found.add(inner_found)
  }

  (found, except)
}

fn Planner.visit(self, folder: Folder, take at: Location, parent_goes_to: Text?) -> Visit {
  own_answer = @own.decision_for(folder, at)
  carried_to = parent_goes_to.map(path => "{path}/{folder.name.text}")
  Visit { folder, at, carried_to, own_answer }
}

// Marks a number that stands without a word such as "Apt" as an apartment's, if that's clear.
fn Planner.locate(self, folder: Folder, take at: Location, known: Set<Text>) -> Location {
  number = at.possible_apartment(@standard) else return at
  id = @standard.apartment_section() else return at
  if @standard.child_named(at.parent, folder.name) == id { return at.as_apartment(number) }
  if at.may_be_date(number) or mixups.holds_other_apartment(folder, number) { return at }

  is_alone = at.name().words.is_empty()
  is_expected = at.expects_apartment(@standard)
  is_confirmed = known.has(number)
    or (is_alone and scoring.has_subsections_of(@standard, folder, @standard.sections[id]))

  if (is_alone and is_expected) or (names.is_distinctive(number) and is_confirmed) {
    at.as_apartment(number)
  } else {
    at
  }
}

// ---- What outranks what

// The first of these rules that applies decides.
fn Planner.sort(self, take visit: Visit) -> Findings {
  // 1. A tenant's name is looked past, unless an answer knows the folder by its whole name.
  if visit.own_answer is none {
    if @past_tenant(visit) is some(nameless) { return @sort_tenants_folder(visit, nameless) }
    if @has_letters_for_tenant(visit) { return visit.held(:unclear_apartment) }
    if @confirmed_by_tenants(visit) is some(confirmed) { visit.at = confirmed }
  }

  // 2. A folder with a section's exact name is that section. It only gives way to its own answer if
  // it would move anyway.
  if @placement_by_exact_name(visit) is some(placement)
      and (visit.own_answer is not some(:go(_)) or placement.leaves_in_place()) {
    return @settle(visit, placement, :exact_name)
  }

  // 3. What may be another apartment's or another building's is held, whatever was answered.
  if visit.at.obstacle() is some(obstacle) { return visit.held(obstacle) }

  // 4. A folder that only holds what answers put there is left alone.
  if @own.have_placed_all_in(visit.folder, visit.at) { return @carry(visit) }

  // 5. The answer about the folder itself is followed.
  matches = @rank(visit)
  if visit.own_answer is some(decision) { return @follow_own_answer(visit, decision, matches) }

  // 6. A folder such as Misc is opened, if anything in it is recognized.
  if is_wrapper(visit, matches) {
    if @open_wrapper(visit) is some(found) { return found }
    if visit.at.path.size > max_hinted_wrapper_depth { return visit.asked(matches) }
  }

  // 7. The hints decide, or else the scores do, or else someone is asked.
  match @verdict(visit, matches, @hints) {
    :answered(decision) => @follow(visit, decision)
    :scored(best) => @settle_by_score(visit, matches, best) else visit.asked(matches)
    :ask => visit.asked(matches)
  }
}

// What's in a lowest-level section is the manager's own business, and is never asked about.
fn Planner.sort_in_lowest_section(self, visit: Visit) -> Findings {
  if visit.own_answer is none and @dig_out(visit) is some(found) { found } else { @carry(visit) }
}

// A folder that isn't sorted goes with its parent, but for what an answer has sent elsewhere.
fn Planner.carry(self, visit: Visit) -> Findings {
  if visit.own_answer is some(:go(placement)) and visit.at.obstacle() is none {
    return @settle(visit, placement, :answered)
  }

  var (found, except) = @carry_subfolders(visit.folder, visit.at, visit.carried_to)
  found.goes_with_parent = except.is_empty()
  if not found.goes_with_parent { found.staying.push(visit.at.path) }
  found
}

// ---- Tenants' folders

// The folder's location as it would be without a tenant's name. Hints come first.
fn Planner.past_tenant(self, visit: Visit) -> Location? {
  // No name is looked past if the building has another sort of that number.
  claim if result is not none {
    tenants.look_past(@standard, visit.folder, visit.at, visit.is_in_section()) is some(name)
      and not tenants.has_rival(@standard, @building, visit.folder, name)
  }

  if not @looks_past_tenants { return none }
  name = try tenants.look_past(@standard, visit.folder, visit.at, visit.is_in_section())
  if tenants.may_continue_number(name)
      or tenants.has_rival(@standard, @building, visit.folder, name)
      or @is_settled_by_hints(visit) {
    return none
  }

  path = visit.at.path[..visit.at.path.size - 1] + [name]
  @locate(visit.folder, Location { ..visit.at, path }, @known.shown_plainly)
}

// "Apt 5 LL" may be apartment 5LL, whatever a hint says.
fn Planner.has_letters_for_tenant(self, visit: Visit) -> Bool {
  tenants.look_past(@standard, visit.folder, visit.at, visit.is_in_section()) is some(name)
    and tenants.may_continue_number(name)
}

// "Units/101 Lee" shows that "101 Lee pics" is an apartment's, unless hints have settled that.
fn Planner.confirmed_by_tenants(self, visit: Visit) -> Location? {
  is_shown = visit.at.name().numbers.any(number => @known.shown_by_tenants.has(number))
  if not @looks_past_tenants or not is_shown or @is_settled_by_hints(visit) { return none }
  @locate(visit.folder, visit.at, @known.shown_by_tenants)
}

// It's scored without the name, but hints and questions know it by the whole of it.
fn Planner.sort_tenants_folder(self, visit: Visit, take nameless_at: Location) -> Findings {
  choices = answers.choices_for(@hints, visit.at)
  matches = scoring.rank(@standard, visit.folder, nameless_at, choices)
  nameless = Visit { ..visit, at: nameless_at, carried_to: none }
  if @verdict(nameless, matches, []) is :scored(best)
      and @settle_by_score(nameless, matches, best) is some(found) {
    return found
  }

  visit.asked(matches)
}

// ---- Answers and hints

fn Planner.follow_own_answer(self, visit: Visit, decision: Decision, matches: [Match]) -> Findings {
  // A tie stays put, so if one was added since the answer, the whole folder waits for it.
  if is_wrapper(visit, matches) and visit.is_moved_by(decision) {
    ties = @open_by_whole_names(visit).ties()
    if not ties.is_empty() {
      return Findings { questions: ties, staying: [visit.at.path] }
    }
  }

  var found = @follow(visit, decision)

  // If the folder's own name has come to bear its answer out, the move's line shows the scores.
  if matches.first() is some(best)
      and best.spelling >= spelling.two_typos
      and @verdict(visit, matches, @hints) is :scored(_) {
    found.credit(best)
  }

  found
}

fn Planner.follow(self, visit: Visit, decision: Decision) -> Findings {
  match decision {
    :go(placement) => @settle(visit, placement, :answered)
    :keep => @carry(visit)
    :open if visit.at.name().apartment is none => @open(visit, visit.at.parent)
    :open => @open(visit, @standard.apartment_section() else visit.at.parent)
  }
}

// Whether a hint is about this folder's like, or is the evidence that settles it.
fn Planner.is_settled_by_hints(self, visit: Visit) -> Bool {
  if answers.precedent(@hints, @standard, visit.folder, visit.at) is not none { return true }
  choices = answers.choices_for(@hints, visit.at)
  not choices.is_empty()
    and scoring.clear_winner(scoring.rank(@standard, visit.folder, visit.at, choices)) is not none
}

// ---- Wrappers

// Whether a folder, such as "Misc" or "2019", has no subject of its own.
fn is_wrapper(visit: Visit, matches: [Match]) -> Bool {
  name = visit.at.name()
  name.apartment is none
    and (name.is_generic or name.words.is_empty())
    and name.numbers.all(number => dates.first_part_is_year(number))
    and matches.all(each => each.spelling <= spelling.faint)
}

// Returns none if nothing in it is recognized, since one question about it then beats one for each
// subfolder.
fn Planner.open_wrapper(self, visit: Visit) -> Findings? {
  // A tenant's folder in it doesn't keep a hint from reaching it.
  if @looks_past_tenants and @is_settled_by_hints(visit) {
    if not @open_by_whole_names(visit).recognizes_any() { return none }
    return @open(visit, visit.at.parent)
  }

  found = @open(visit, visit.at.parent)
  if found.recognizes_any() { found } else { none }
}

// What a wrapper would be found to hold if no tenant's name were looked past.
fn Planner.open_by_whole_names(self, visit: Visit) -> Findings {
  Planner { ..self, looks_past_tenants: false }.open(visit, visit.at.parent)
}

// Sorts the subfolders as if they were in `section`. The folder's loose files stay in it.
fn Planner.open(self, visit: Visit, section: SectionId) -> Findings {
  var (found, except) = @sort_subfolders(visit.folder, visit.at, section, none)
  if not visit.folder.files.is_empty() or except.size < visit.folder.folders.size {
    found.staying.push(visit.at.path)
  }

  if not found.moves.is_empty() { found.vacated.push(visit.at.path) }
  found
}

// ---- Names and scores

fn Planner.placement_by_exact_name(self, visit: Visit) -> Placement? {
  section = try @standard.child_named(visit.at.parent, visit.folder.name)
  place(@standard, visit.folder, visit.at, section, keeps_name: false)
}

fn Planner.rank(self, visit: Visit) -> List<Match> {
  scoring.rank(@standard, visit.folder, visit.at, answers.choices_for(@hints, visit.at))
}

fn Planner.verdict(self, visit: Visit, matches: [Match], hints: [Hint]) -> verdicts.Verdict {
  verdicts.verdict(@standard, @building, visit.folder, visit.at, matches, hints)
}

// Returns none if the folder has to be asked about after all.
fn Planner.settle_by_score(self, visit: Visit, matches: [Match], best: Size) -> Findings? {
  found = @settle(visit, matches[best].placement, :scored(matches[best]))
  if found.questions.is_empty() or wins_without_contents(matches, best) { return found }
  if found.moves.is_empty() and found.questions.all(each => each.is_private()) { return found }
  none
}

// A folder that leaves some questions behind has other contents by the next run. If its contents
// had decided it, that run might decide otherwise, and carry the waiting folders off.
fn wins_without_contents(matches: [Match], best: Size) -> Bool {
  scoring.clear_winner(matches.map(each => Match { ..each, contents: 0 })) == best
}

// A folder comes out of a lowest-level section if it's plainly a section that the building lacks,
// as Insurance/Photos may be.
fn Planner.dig_out(self, buried: Visit) -> Findings? {
  filled = try @filled_without_digging
  if @own.have_filled(buried.at.parent) { return none }  // Someone may have put it here.

  at = @past_tenant(buried) else @confirmed_by_tenants(buried) else copy buried.at
  if at.obstacle() is not none { return none }
  matches = scoring.rank(@standard, buried.folder, at)
  visit = Visit { ..buried, at, carried_to: none }
  :scored(winner) = @verdict(visit, matches, []) else return none
  best = matches[winner]
  if not @is_missing_section(visit, best, filled) { return none }

  found = @settle(visit, best.placement, :scored(best))
  if found.questions.is_empty() { return found }
  if found.questions.all(each => each.is_private()) { visit.held(:exposure) } else { none }
}

// Whether a buried folder's best match is plain enough, and is none of the `filled` paths.
fn Planner.is_missing_section(self, visit: Visit, best: Match, filled: Set<Text>) -> Bool {
  // 01 Insurance/Finances would become Financials/01 Insurance, which the next run would move back.
  is_leaf = @standard.sections[best.placement.section].is_leaf()
  if not is_leaf and visit.at.path.any(name => name.has_other_number()) { return false }

  path = @standard.path_to(best.placement.section, visit.at.apartment()) else return false
  fit_here = scoring.content_evidence(@standard, visit.folder, @standard.sections[visit.at.parent])
  best.spelling >= spelling.two_typos
    and best.contents >= fit_here
    and not filled.has(path_text(path))
}

// ---- Moves

// Sends a folder to a section, and sorts what's in it.
fn Planner.settle(self, visit: Visit, placement: Placement, reason: Reason) -> Findings {
  route = placement.route else return @open(visit, placement.section)
  folder = visit.folder
  at = Location { ..visit.at, path: route.from }  // An answer may have made it an apartment.
  section = @standard.sections[placement.section]
  to = path_text(route.to)

  // A folder that someone sent to a lowest-level section goes there whole.
  is_whole = reason is :answered and section.is_leaf()
  var (found, except) = if placement.keeps_name or is_whole {
    @carry_subfolders(folder, at, to)
  } else {
    @sort_subfolders(folder, at, placement.section, to)
  }

  if section.needs_apartment and at.apartment() is some(number) {
    is_in_tenants_folder = at.path.any(name => not name.tenant.is_empty())
    found.sightings.push(Sighting { number, is_in_tenants_folder })
  }

  found.goes_with_parent = except.is_empty() and visit.carried_to == to
  is_leaving = not found.goes_with_parent and path_text(at.path) != to
  is_section = section.is_named(route.to[route.to.size - 1])

  // With nothing left to take, a move only serves to make a missing section in this one's image.
  has_contents = except.is_empty() or except.size < folder.folders.size or folder.files.size > 0
  if has_contents or (is_section and not @building.has_folder(route.to)) {
    if is_leaving {
      if @obstacle_to_moving(visit) is some(obstacle) {
        return Visit { ..visit, at }.held(obstacle)
      }

      brings = folder.folders.map(inner => inner.name.text).filter(name => not except.has(name))
      found.moves.insert(0, Move { route, except, brings, reason })
    } else if not found.goes_with_parent {
      found.staying.push(at.path)
    }

    found.fill(route.to)
  } else if @building.has_folder(route.to) {
    found.fill(route.to)
  }

  may_be_emptied = not except.is_empty() and not found.moves.is_empty()
  if may_be_emptied and (is_leaving or not is_section) { found.vacated.push(at.path) }
  found
}

fn Planner.obstacle_to_moving(self, visit: Visit) -> Obstacle? {
  if visit.folder.has_outline { return :has_outline }
  @blocked.get(path_text(visit.at.path))
}
