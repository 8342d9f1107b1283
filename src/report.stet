// The words in which plans and results are shown.
import io
import printf
import ./names { Name }
import ./outline { Outline }
import ./placement { Obstacle }
import ./plan { Move, Question }
import ./reversal { Fate }
import ./routes { path_text }
import ./scoring { Match }

// A folder's name may hold anything, including a terminal's escape codes.
pub fn say(line: Str) { Console.print(printf.replace_control_chars(line)) }

pub fn complain(message: Str) {
  io.print_error("reshape: {printf.replace_control_chars(message)}")
}

pub data Totals {
  buildings: Int = 0,
  in_shape: Int = 0,
  moved: Int = 0,
  created: Int = 0,
  waiting: Int = 0,
  failures: Int = 0,
}

pub fn Totals.summary(self, is_done: Bool) -> Text {
  [
    "{@buildings.with_noun("building", "buildings")}: {@in_shape} already in shape",
    "{@moved.with_noun("folder", "folders")} {if is_done { "moved" } else { "to move" }}",
    "{@created.with_noun("section", "sections")} {if is_done { "created" } else { "to create" }}",
    "{@waiting.with_noun("folder", "folders")} waiting",
  ].join(", ")
}

fn signed(points: Int) -> Text {
  if points > 0 { "+{points}" } else { "{points}" }
}

fn evidence(found: Match) -> Text {
  "spelling {found.spelling}, parents {signed(found.parents)}, contents {signed(found.contents)}"
}

pub fn move_line(move: Move) -> Text {
  why = match move.reason {
    :exact_name => "the standard name"
    :answered => "as answered"
    :scored(found) => evidence(found)
  }

  "  move    {path_text(move.route.from)} -> {path_text(move.route.to)}  ({why})"
}

pub fn left_behind_line(path: [Name]) -> Text {
  "  leave   {path_text(path)}: what has no move of its own stays here"
}

pub fn creation_line(path: [Name]) -> Text { "  create  {path_text(path)}" }

pub fn question_line(standard: Outline, question: Question) -> Text {
  if question.obstacle is some(obstacle) {
    return "  hold    {path_text(question.at.path)}: {obstacle.message}"
  }

  // A match on the contents alone is too weak to be worth a mention here.
  named = question.matches.filter(each => each.spelling > 0)
  guesses = named.first_items(if scoring.is_tie(named) { 2 } else { 1 })
    .map(each => each.placement.destination(standard))
  guess = if guesses.is_empty() { "no match" } else { "{guesses.join(" or ")}?" }
  "  ask     {path_text(question.at.path)}: {guess}"
}

pub fn undo_line(path: Str, fate: Fate) -> Text {
  match fate {
    :back(old_path) => "  back    {path} -> {old_path}"
    :gone => "  gone    {path}"
    :taken => "  hold    {path}: its old place is taken"
    :exposed => "  hold    {path}: {Obstacle.exposure.message}"
  }
}

pub data UndoTotals {
  buildings: Int = 0,
  back: Int = 0,
  held: Int = 0,
  gone: Int = 0,
  forgotten: Int = 0,
}

pub fn UndoTotals.count(edit self, fate: Fate) {
  match fate {
    :back(_) => @back += 1
    :gone => @gone += 1
    :taken | :exposed => @held += 1
  }
}

pub fn UndoTotals.summary(self, is_done: Bool) -> Text {
  (put_back, forgotten) = if is_done {
    ("put back", "forgotten")
  } else {
    ("to put back", "to forget")
  }

  [
    "{@buildings.with_noun("building", "buildings")}: {@back.with_noun("file", "files")} {put_back}",
    "{@held} held",
    "{@gone} gone",
    "{@forgotten.with_noun("answer", "answers")} {forgotten}",
  ].join(", ")
}
