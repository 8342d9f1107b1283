// Asks a person where a folder belongs.
import io
import unicode
import ./answers { Choice }
import ./outline { Outline, SectionId, top }
import ./placement { place }
import ./plan { Question }
import ./report { say }
import ./routes { path_text }

const suggestion_count = 4
const sample_count = 5

// One numbered line of the menu.
data Option { section: Text, choice: Choice, destination: Text, score: Int? }

pub type Reply = chose(Choice) | skip | quit

fn option_for(standard: Outline, question: Question, id: SectionId) -> Option? {
  found = question.matches.first_where(each => each.placement.section == id)
  keeps_name = found?.placement.keeps_name == true
  placed = try place(standard, question.folder, question.at, id, keeps_name)
  section = standard.sections[id].path
  Option {
    section,
    choice: if keeps_name { :goes_inside(section) } else { :becomes(section) },
    destination: placed.destination(standard),
    score: found.map(each => each.score()),
  }
}

// Every section that the folder could go to, with its matches first.
fn menu(standard: Outline, question: Question) -> List<Option> {
  var ids = question.matches.map(each => each.placement.section)
  for id in top + 1..standard.sections.size { ids.push_unique(id) }
  ids.filter_map(id => option_for(standard, question, id))
}

fn pick(options: [Option], typed: Str) -> read Option? {
  if typed.to_int() is some(number) { return options.get(try number.checked_sub(1)) }
  options.first_where(option => {
    unicode.equals_no_case(typed, option.section)
      or unicode.equals_no_case(typed, option.destination)
  })
}

fn understand(options: [Option], typed: Str) -> Reply? {
  match typed.lower_ascii() {
    "" | "s" => :skip
    "q" => :quit
    "k" => :chose(:keep)
    "o" => :chose(:open)
    else => {
      if pick(options, typed) is some(option) { return :chose(option.choice) }
      inside = try pick(options, (try typed.lower_ascii().strip_prefix("in ")).trim())
      :chose(:goes_inside(inside.section))
    }
  }
}

fn show_options(options: [Option]) {
  for index, option in options {
    score = if option.score is some(points) { "  (score {points})" } else { "" }
    say("      {index + 1}) {option.destination}{score}")
  }
}

fn show_question(question: Question, options: [Option]) {
  folder = question.folder
  inside = folder.folders.map(inner => "{inner.name.text}/") + folder.files
  more = if inside.size > sample_count { " and {inside.size - sample_count} more" } else { "" }
  contents = if inside.is_empty() { "nothing" } else { inside.first_items(sample_count).join(", ") }
  say("  Where does {path_text(question.at.path)} belong? It holds {contents}{more}.")
  best = question.matches.first()?.score() else 0
  plausible = question.matches.count(each => each.score() > 0 and each.score() * 2 >= best)
  show_options(options.first_items(min(plausible, suggestion_count)))
  say("      N: it is that section   in N: put it inside that section   ?: list all sections")
  open = if folder.folders.is_empty() { "" } else { "o: sort its subfolders one by one   " }
  say("      k: keep it in its parent   {open}Enter: skip   q: stop asking")
}

// The end of the input counts as quitting.
pub fn ask(standard: Outline, question: Question) -> Reply {
  options = menu(standard, question)
  show_question(question, options)
  loop {
    io.write_stdout("  > ")
    line = io.read_stdin_line(Size.max_items())
    if line is none or not Terminal.is_terminal(:input) { say("") }
    typed = (line else return :quit).utf8_lossy()
    if typed.trim() == "?" {
      show_options(options)
      continue
    }

    match understand(options, typed.trim()) {
      none => say("  That isn't one of the choices.")
      some(:chose(choice))
          if answers.decide(standard, question.folder, question.at, choice) is none => {
        say("  That can't be done with this folder.")
      }
      some(reply) => return reply
    }
  }
}
