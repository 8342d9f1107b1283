// What a run did to each file and folder of one building, and how much of that is left to undo.
import ../letter_case { LetterCase }
import ../permissions { Permissions }
import ../view { Contents }
import ./changes { Change }

pub type Effect = made(Text) | removed(Text, Permissions) | moved(from: Text, to: Text)

pub fn Effect.paths(self) -> List<Text> {
  match self {
    :made(path) | :removed(path, _) => [path]
    :moved(from, to) => [from, to]
  }
}

// Records refer to effects by their positions, so their order can't change.
pub fn effects_of(change: Change) -> List<Effect> {
  match change {
    :made(path) => [:made(path)]
    :removed(original) => {
      if original.contents is [(_, :folder(had)), ..] { [:removed(original.path, had)] } else { [] }
    }
    :renamed(original, to) => effects_of_rename(original.path, to, original.contents)
  }
}

// Renaming a folder counts as making the new one, renaming all that it holds, and removing the old.
pub fn effects_of_rename(from: Str, to: Str, contents: Contents) -> List<Effect> {
  var effects = List<Effect>(), entered = List<(Text, Effect)>()
  for (below, found) in contents {
    while entered.last() is some((folder, removal)) and not below.starts_with("{folder}/") {
      effects.push(removal)
      _ = entered.pop()
    }

    match found {
      :nothing => {}
      :file => effects.push(:moved("{from}{below}", "{to}{below}"))
      :folder(had) => {
        effects.push(:made("{to}{below}"))
        entered.push((below, :removed("{from}{below}", had)))
      }
    }
  }

  effects + entered.reversed().map(((_, removal)) => removal)
}

// Some positions in a ledger, up to but not including `end`.
pub data Span { start: Size, end: Size }

pub fn Span.just(at: Size) -> Span { Span { start: at, end: at + 1 } }

pub data Row {
  effect: Effect,
  // These link the effects on one file, or on the folders that one path has had.
  first: Size,
  next: Size? = none,
  // If this is the removal of a renamed folder, the row that made the new one.
  rename_start: Size? = none,
  is_pending: Bool = true,
}

pub type Ledger { pub readonly rows: List<Row> = [] }

pub fn Ledger.new(made: [Change], case: LetterCase = :matters) -> Ledger {
  var ledger = Ledger {}

  // The latest row about each path.
  var files = Map<Text, Size>(), folders = Map<Text, Size>()
  for change in made {
    start = ledger.rows.size
    for effect in effects_of(change) {
      at = ledger.rows.size
      match effect {
        :moved(from, to) => {
          ledger.add(effect, files.swap_remove(case.key(from)))
          files[case.key(to)] = at
        }
        :made(path) | :removed(path, _) => {
          ledger.add(effect, folders.get(case.key(path)))
          folders[case.key(path)] = at
        }
      }
    }

    ledger.pair_folders(start)
  }

  ledger
}

// In the rows of one rename, new and old folders nest like brackets.
fn Ledger.pair_folders(edit self, start: Size) {
  var unpaired = List<Size>()
  for at in start..@rows.size {
    if @rows[at].effect is :made(_) { unpaired.push(at) }
    if @rows[at].effect is :removed(_, _) { @rows[at].rename_start = unpaired.pop() }
  }
}

fn Ledger.add(edit self, effect: Effect, previous: Size?) {
  at = @rows.size
  earlier = previous else return @rows.push(Row { effect, first: at })
  @rows[earlier].next = at
  @rows.push(Row { effect, first: @rows[earlier].first })
}

// Once an effect is undone, the later ones on the same file or path no longer matter.
pub fn Ledger.settle(edit self, span: Span) {
  for start in span.start..span.end {
    var position: Size? = start
    while position is some(at) {
      @rows[at].is_pending = false
      position = @rows[at].next
    }
  }
}

// The next effect on the same file or path, if it has yet to be undone.
pub fn Ledger.pending_after(self, at: Size) -> Size? {
  next = try @rows[at].next
  if @rows[next].is_pending { next } else { none }
}

pub fn Ledger.has_file_moved_twice(self) -> Bool {
  @rows.any(row => row.effect is :moved(_, _) and row.next is not none)
}

// Where the file that this row moved should be now.
pub fn Ledger.whereabouts(self, at: Size) -> Str {
  @whereabouts(@pending_after(at) else return @destination(at))
}

// Where the run left that file.
pub fn Ledger.left_at(self, at: Size) -> Str {
  @left_at(@rows[at].next else return @destination(at))
}

fn Ledger.destination(self, at: Size) -> Str {
  :moved(_, to) = @rows[at].effect else panic("a file's rows are all moves")
  to
}
