// Takes back a run's changes to one building, last first, so that each old place is free in its
// turn.
import io
import ./disk
import ./letter_case { LetterCase }
import ./modes { Mode, changes_nothing }
import ./path_parts { folders_above }
import ./permissions { Permissions }
import ./privacy
import ./record/changes { Change }
import ./record/journal { Journal, UndoStep }
import ./record/ledger { Ledger, Span }
import ./record/runs { Part }
import ./territory { Territory }
import ./view { Overlay, View }

pub type Fate = back(Text) | gone | taken | exposed

pub data Outcome { files: List<(Text, Fate)> = [], problems: List<Text> = [] }

pub fn Outcome.is_complete(self) -> Bool {
  @problems.is_empty() and @files.all(((_, fate)) => fate is :back(_) | :gone)
}

type Reversal {
  mode: Mode,
  overlay: Overlay,  // a plan changes this in place of the disk
  ledger: Ledger,
  old_permissions: Map<Text, Permissions>,
  open_step: UndoStep?,
  outcome: Outcome = Outcome {},
  postponed: Territory,  // the paths of the steps that wait for the next undo
  // An obstacle is a file or a link that stands where a folder should.
  blocked_folders: List<(Size, Text)> = [],
  shown_obstacles: Set<Text> = Set(),
  // Files, by their first rows, that go straight back or not at all. Others retrace their moves.
  nonstop: Set<Size> = Set(),
}

pub fn take_back(
  building: io.Folder,
  edit record: Journal,
  take part: Part,
  mode: Mode,
) -> Outcome {
  claim if mode == :plan { changes_nothing() }

  if part.unconfirmed.take() is some(change) {
    if mode == :apply { disk.sync_names(building, change.paths()) }
    has_happened = change.has_happened(View.of(building))
    if has_happened { part.changes.push(change) }
    record.note(if has_happened { :changed } else { :not_changed })
  }

  case = LetterCase.on_disk_of(building)
  var reversal = Reversal {
    mode,
    overlay: Overlay(case),
    ledger: part.ledger(case),
    old_permissions: permissions_before(part.changes),
    open_step: part.open_step,
    postponed: Territory(case),
  }

  reversal.recover(building, edit record)
  reversal.outcome.files.clear()  // It was an earlier undo that put those back.

  while reversal.finds_more_nonstop(building, edit record) {}
  reversal.run(building, edit record) catch e { reversal.note_failure(e) }
  take reversal.outcome
}

// For a building that's no longer there.
pub fn give_up(part: Part) -> Outcome {
  left = part.ledger(:matters)
  var outcome = Outcome {}
  for at, row in left.rows {
    if row.is_pending and row.first == at and row.effect is :moved(_, _) {
      outcome.files.push((left.left_at(at), :gone))
    }
  }

  outcome
}

// What each folder that something left had, when the run first came to it.
fn permissions_before(made: [Change]) -> Map<Text, Permissions> {
  var found = Map<Text, Permissions>()
  for change in reverse made {
    (:removed(original) | :renamed(original, _)) = change else continue
    for at, path in folders_above(original.path) { found[path] = original.above[at] }
    for (below, was) in original.contents {
      if was is :folder(had) { found["{original.path}{below}"] = had }
    }
  }

  found
}

// A file that the run moved twice mustn't be held halfway back, so this tries the undo as a plan.
fn Reversal.finds_more_nonstop(edit self, building: io.Folder, edit record: Journal) -> Bool {
  if not @ledger.has_file_moved_twice() { return false }
  var trial = copy self
  trial.mode = :plan
  trial.run(building, edit record)
  known = @nonstop.size
  @nonstop.add_all(trial.nonstop)
  @nonstop.size > known
}

// A step that fails is reported, and those that don't depend on it go ahead.
fn Reversal.run(edit self, building: io.Folder, edit record: Journal) {
  claim if old @mode == :plan { changes_nothing() }

  for at in reverse 0..@ledger.rows.size {
    if @ledger.rows[at].rename_start is some(start) {
      span = Span { start, end: at + 1 }
      @return_if_intact(building, edit record, span) catch e {
        @carry_on_after(building, edit record, span, e)
      }
    }

    @undo_row(building, edit record, at) catch e {
      @carry_on_after(building, edit record, Span.just(at), e)
    }
  }

  // A file that went straight back may have left its folder after that folder's turn.
  for at in reverse 0..@ledger.rows.size {
    if @ledger.rows[at].effect is :made(_) {
      @undo_row(building, edit record, at) catch e { @note_failure(e) }
    }
  }

  // A folder that can't return is reported, unless a file's hold already says so.
  for (at, obstacle) in @blocked_folders {
    if @ledger.rows[at].is_pending and not @shown_obstacles.has(obstacle) {
      @shown_obstacles.add(obstacle)
      @outcome.problems.push(building.error(obstacle, :not_folder).unquoted())
    }
  }
}

fn Reversal.carry_on_after(
  edit self,
  building: io.Folder,
  edit record: Journal,
  span: Span,
  failure: io.Error,
) {
  @note_failure(failure)
  @postpone(span)
  @recover(building, edit record)
}

// Finds out how far a step got, if one failed or was cut short.
fn Reversal.recover(edit self, building: io.Folder, edit record: Journal) {
  claim if old @mode == :plan { changes_nothing() }

  step = @open_step else return
  match step {
    :creating(path) => {
      // It may not have its permissions yet, so it's made again.
      if @view(building).at(path) is :folder(_) { _ = @remove_if_empty(building, path) }
    }
    :returning(from, to, span) => {
      if @mode == :apply { disk.sync_names(building, [to, from]) }
      if @has_returned(building, to, span) { @note_return(edit record, span) }
    }
  }

  @end_step(edit record)
}

fn Reversal.has_returned(self, building: io.Folder, to: Str, span: Span) -> Bool {
  now = @view(building)
  for at in span.start..span.end {
    if @ledger.rows[at].effect is :moved(_, _) and now.at(@ledger.whereabouts(at)) is :file {
      return false
    }
  }

  now.at(to) is not :nothing
}

fn Reversal.postpone(edit self, span: Span) {
  for row in @ledger.rows[span.start..span.end] {
    for path in row.effect.paths() { @postponed.add(path) }
  }
}

// Steps that share a path have to keep their order.
fn Reversal.must_wait(self, at: Size) -> Bool {
  @ledger.rows[at].effect.paths().any(path => @postponed.overlaps(path))
}

fn Reversal.undo_row(edit self, building: io.Folder, edit record: Journal, at: Size) {
  claim if old @mode == :plan { changes_nothing() }

  row = @ledger.rows[at]
  if not row.is_pending { return }
  if @must_wait(at) { return @postpone(Span.just(at)) }
  match row.effect {
    :made(path) => @remove_folder(building, edit record, at, path)
    :removed(path, had) => @restore_folder(building, edit record, at, path, had)
    :moved(from, _) => @return_file(building, edit record, at, from)
  }
}

// A folder that's just as the run left it is renamed back. That keeps what a new folder would lack,
// such as an owner that this user couldn't give it, or lists that an older record left out.
fn Reversal.return_if_intact(edit self, building: io.Folder, edit record: Journal, span: Span) {
  claim if old @mode == :plan { changes_nothing() }

  if not @has_all_in_place(span) { return }
  effects = @ledger.rows[span.start..span.end].map(row => row.effect)
  [:made(from), .., :removed(to, had)] = effects else panic("the span is a rename's")

  var found = @view(building).contents(from) catch io.Error { reason: :denied, .. } { return }
  if had.lists is none { found = view.without_lists(found) }
  if ledger.effects_of_rename(to, from, found) != effects { return }
  if @make_way(building, edit record, to) is none and @hold(building, from, to) is none {
    @rename(building, edit record, from, to, span)
  }
}

fn Reversal.has_all_in_place(self, span: Span) -> Bool {
  every at in span.start..span.end {
    @ledger.rows[at].is_pending
      and @ledger.pending_after(at) is none
      and not @is_skipped(at)
      and not @must_wait(at)
  }
}

fn Reversal.is_skipped(self, at: Size) -> Bool {
  first = @ledger.rows[at].first
  first != at and @nonstop.has(first)
}

fn Reversal.note_failure(edit self, failure: io.Error) {
  @outcome.problems.push(failure.unquoted())
}

fn Reversal.settle(edit self, edit record: Journal, span: Span) {
  @ledger.settle(span)
  if @mode == :apply { record.note(:settled(span)) }
}

fn Reversal.remove_folder(
  edit self,
  building: io.Folder,
  edit record: Journal,
  at: Size,
  path: Str,
) {
  if @view(building).at(path) is :folder(_) {
    if not @remove_if_empty(building, path) { return }
  } else if @mode == :apply {
    disk.sync_names(building, [path])
  }

  @settle(edit record, Span.just(at))
}

fn Reversal.restore_folder(
  edit self,
  building: io.Folder,
  edit record: Journal,
  at: Size,
  path: Str,
  had: Permissions,
) {
  in_the_way = @make_way(building, edit record, path)
  found = @view(building).at(path)
  if in_the_way is not none or found is :file {
    @blocked_folders.push((at, in_the_way else path))
    return
  }

  if found is :nothing { @create(building, edit record, path, had) }
  @settle(edit record, Span.just(at))
}

// Restores any folders above a path that someone has removed since the run. If a file or a link
// stands in the place of one, this returns its path.
fn Reversal.make_way(edit self, building: io.Folder, edit record: Journal, path: Str) -> Text? {
  claim if old @mode == :plan { changes_nothing() }

  for folder in folders_above(path) {
    match @view(building).at(folder) {
      :folder(_) => {}
      :file => return folder
      :nothing => {
        had = @old_permissions.get(folder) else fail building.error(folder, :missing)
        @create(building, edit record, folder, had)
      }
    }
  }

  none
}

fn Reversal.return_file(edit self, building: io.Folder, edit record: Journal, at: Size, to: Str) {
  (from, left_at) = (Text(@ledger.whereabouts(at)), Text(@ledger.left_at(at)))
  first = @ledger.rows[at].first
  if @view(building).at(from) is not :file {
    @outcome.files.push((left_at, :gone))
    return @settle(edit record, Span.just(first))
  }

  if first != at {
    has_folder = folders_above(to).all(folder => @view(building).at(folder) is :folder(_))
    if has_folder and not @is_skipped(at) and @hold(building, from, to) is none {
      @rename(building, edit record, from, to, Span.just(at))
    }
  } else if @make_way(building, edit record, to) is some(obstacle) {
    @shown_obstacles.add(obstacle)
    @note_hold(first, from, :taken)
  } else if @hold(building, from, to) is some(reason) {
    @note_hold(first, from, reason)
  } else {
    @rename(building, edit record, from, to, Span.just(at))
  }
}

// Why what's at `from` can't go to `to`, whose folder exists.
fn Reversal.hold(self, building: io.Folder, from: Str, to: Str) -> Fate? {
  now = @view(building)
  if now.at(to) is not :nothing { return :taken }
  if privacy.is_kept(now.audiences_above(from), now.audiences_above(to)) { none } else { :exposed }
}

fn Reversal.note_hold(edit self, first: Size, path: Str, reason: Fate) {
  @nonstop.add(first)
  @outcome.files.push((path, reason))
}

fn Reversal.note_return(edit self, edit record: Journal, span: Span) {
  @settle(edit record, span)
  for at in span.start..span.end {
    if @ledger.rows[at].first == at and @ledger.rows[at].effect is :moved(old_path, _) {
      @outcome.files.push((@ledger.left_at(at), :back(old_path)))
    }
  }
}

fn Reversal.view(self, building: io.Folder) -> View { View { building, overlay: @overlay } }

fn Reversal.begin_step(edit self, edit record: Journal, step: UndoStep) {
  record.save([:undoing(step)])
  @open_step = step
}

fn Reversal.end_step(edit self, edit record: Journal) {
  @open_step = none
  record.note(:step_ended)
}

fn Reversal.create(
  edit self,
  building: io.Folder,
  edit record: Journal,
  path: Str,
  had: Permissions,
) {
  if @mode == :plan {
    return @overlay.put(path, :folder(disk.expected_permissions(had)))
  }

  @begin_step(edit record, :creating(path))
  disk.create_as(building, path, had)
  @end_step(edit record)
}

fn Reversal.remove_if_empty(edit self, building: io.Folder, path: Str) -> Bool {
  if not @view(building).names_in(path).is_empty() { return false }
  if @mode == :apply { return building.remove_folder_if_empty(path) }
  @overlay.put(path, :nothing)
  true
}

fn Reversal.rename(
  edit self,
  building: io.Folder,
  edit record: Journal,
  from: Str,
  to: Str,
  span: Span,
) {
  if @mode == :plan {
    contents = @view(building).contents(from)
    @overlay.rename(from, to, contents)
  } else {
    @begin_step(edit record, :returning(from, to, span))

    // That's only refused if someone has just changed a folder's permissions.
    disk.rename_privately(building, from, to) catch disk.Exposure(_) {
      fail building.error(from, :changed)
    }

    @end_step(edit record)
  }

  @note_return(edit record, span)
}
