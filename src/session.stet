// One run of the program, which goes through the buildings in order.
import io
import ./answer_file
import ./answers { Answer, Hint, Situation }
import ./disk
import ./fit
import ./interview
import ./modes { Mode, changes_nothing }
import ./ordering
import ./outline { Outline }
import ./outline_file { OutlineFile }
import ./path_parts { is_hidden }
import ./placement { Obstacle }
import ./plan { Move, Plan, Question }
import ./planner
import ./record/journal { Journal }
import ./report { Totals, say }
import ./routes { path_text }

pub type Session {
  standard: Outline,
  source: OutlineFile,
  hints: List<Hint>,
  mode: Mode,
  is_asking: Bool,
  totals: Totals = Totals {},
}

pub fn Session.new(
  take standard: Outline,
  source: OutlineFile,
  take saved_answers: List<Answer>,
  mode: Mode,
  is_asking: Bool,
) -> Session {
  var hints = List<Hint>()
  for answer in take saved_answers { hints.push(Hint.from_saved(answer, standard)) }
  Session { standard, source, hints, mode, is_asking }
}

fn Session.note_failure(edit self, failure: io.Error) { @note_problem(failure.unquoted()) }

fn Session.note_problem(edit self, message: Str) {
  @totals.failures += 1
  report.complain(message)
}

// A step that fails is reported, and those that don't depend on it go ahead.
fn Session.carry_out(edit self, building: io.Folder, edit record: Journal, planned: Plan) {
  claim if old @mode == :plan { changes_nothing() }

  claim if planned.changes_nothing() {
    disk.carry_out never called and disk.create never called and disk.remove_if_empty never called
  }

  claim before disk.carry_out(_, _, made) { planned.moves.has(made) }

  var unfinished = List<Move>()
  for move in planned.moves {
    if @mode == :apply {
      // The next run would carry off whatever was put into a folder that has yet to leave.
      if unfinished.first_where(other => ordering.feeds(move, other)) is some(other) {
        name = building.name_of(path_text(move.route.from))
        @note_problem("{name}: not moved, since {path_text(other.route.from)} is still in the way")
        unfinished.push(move)
        continue
      }

      disk.carry_out(building, edit record, move) catch e {
        match e {
          io.Error(failure) => @note_failure(failure)
          disk.HalfMade(folder) => {
            @note_problem("{folder.cause.unquoted()}, so this building's other moves were left out")
            break
          }
          disk.Exposure(refused) => {
            @note_problem("{building.name_of(refused.path)}: {Obstacle.exposure.message}")
          }
        }

        unfinished.push(move)
        continue
      }
    }

    say(report.move_line(move))
    @totals.moved += 1
  }

  for path in planned.left_behind { say(report.left_behind_line(path)) }

  if @mode == :apply {
    for path in planned.vacated {
      disk.remove_if_empty(building, edit record, path_text(path)) catch e { @note_failure(e) }
    }
  }

  for path in planned.creations {
    if @mode == :apply {
      disk.create(building, edit record, path) catch e {
        @note_failure(e)
        continue
      }
    }

    say(report.creation_line(path))
    @totals.created += 1
  }

  if @mode == :apply {
    record.catch_up(building) catch e { @note_failure(e) }
  }
}

fn Session.survey(self, building: io.Folder, name: Str) -> Plan {
  listed = disk.scan(building, name, @standard.vocabulary, @source)
  planner.plan_building(@standard, listed, @hints)
}

// Asks each question that isn't in `asked`, and returns whether any was answered. `planned` is made
// again after each reply, since an answer changes it, and the disk may have changed meanwhile.
fn Session.ask_questions(
  edit self,
  buildings: io.Folder,
  building: io.Folder,
  edit record: Journal,
  name: Str,
  edit planned: Plan,
  edit asked: Set<(Text, Situation)>,
) -> Bool {
  // Each choice is followed by a save, unless this fails and is reported.
  claim if succeeds {
    after interview.ask(_, _) returned :chose(_) { io.Folder.save returned _ }
  }

  var has_answer = false
  while @is_asking and @mode == :apply {
    question = planned.questions.first_where(each => {
      each.obstacle is none and not asked.has(identity(@standard, each))
    }) else break

    asked.add(identity(@standard, question))
    match interview.ask(@standard, question) {
      :chose(choice) => {
        answer = Answer(@standard, name, question.folder, question.at, choice)
        record.save([:answering(answer)])
        @hints.push(Hint.just_given(answer))
        answer_file.save(buildings, @hints.map(hint => answer_file.line_for(hint.answer)))
        record.save([:answered])
        has_answer = true
      }
      :skip => {}
      :quit => @is_asking = false
    }

    planned = @survey(building, name)
  }

  has_answer
}

fn identity(standard: Outline, question: Question) -> (Text, Situation) {
  (path_text(question.at.path), answers.situation_of(standard, question.folder, question.at))
}

fn Session.visit(edit self, buildings: io.Folder, edit record: Journal, name: Str) {
  claim if old @mode == :plan { changes_nothing() }

  // Every move is made inside this building's own folder.
  claim before disk.carry_out(within, _, _) {
    any io.Folder.subfolder(parent, opened_name) returned opened {
      identical(parent, buildings) and opened_name == name and identical(opened, within)
    }
  }

  // Nothing is done to a building until it has been seen not to fit.
  claim before Session.carry_out(_, within, _, _) {
    any disk.scan(scanned, _, _, _) returned listed {
      identical(scanned, within) and not fit.fits(old @standard, listed)
    }
  }

  building = buildings.subfolder(name)
  var planned = @survey(building, name)
  if planned.changes_nothing() and planned.questions.is_empty() {
    @totals.in_shape += 1
    return
  }

  // Questions come first, so that a parent needn't be split around them. The moves can raise more,
  // as when they leave only loose files in a Misc.
  say(name)
  record.turn_to(name)
  var asked = Set<(Text, Situation)>()
  _ = @ask_questions(buildings, building, edit record, name, edit planned, edit asked)
  var kept_private = List<Question>()
  loop {
    @carry_out(building, edit record, planned)
    kept_private = planned.questions.filter(each => each.is_private())
    if @mode == :plan { break }
    planned = @survey(building, name)
    if not @ask_questions(buildings, building, edit record, name, edit planned, edit asked) {
      break
    }
  }

  // A new look would miss a hold in a lowest-level section, now that the folder's own is made.
  var waiting = planned.questions.filter(each => not each.is_private()) + kept_private
  waiting.sort_by(each => each.at.path.map(step => step.text))
  for question in waiting { say(report.question_line(@standard, question)) }
  @totals.waiting += waiting.size
}

// Returns whether all went well. A failure in one building doesn't stop the others.
pub fn Session.run(edit self, buildings: io.Folder) -> Bool {
  // Looking at the plan changes nothing.
  claim if old @mode == :plan { changes_nothing() }

  var record = Journal.for_new_run(buildings)
  for entry in buildings.list() {
    if is_hidden(entry.name) { continue }
    if entry.stat.kind == :link { say("{entry.name}: skipped, since it's a link") }
    if entry.stat.kind != :folder { continue }

    @totals.buildings += 1
    @visit(buildings, edit record, entry.name) catch e { @note_failure(e) }
  }

  say(@totals.summary(is_done: @mode == :apply))
  @totals.failures == 0
}
