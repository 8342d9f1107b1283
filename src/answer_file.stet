// The saved answers. The file has a line of JSON for each, so that a mistaken one is easy to
// delete.
import io
import json
import ./answers { Answer }

// It's kept beside the buildings, and never in one.
pub const name = "reshape-answers.jsonl"

pub data BadAnswer { line_number: Int }

pub fn load(buildings: io.Folder) -> List<Answer> {
  text = buildings.read_text(name) catch io.Error { reason: :missing, .. } { "" }
  parse(text)
}

pub fn parse(text: Str) -> List<Answer> {
  var all = List<Answer>()
  for index, line in text.lines() {
    if line.is_blank() { continue }
    all.push(json.decode_saved<Answer>(line) catch _ { fail BadAnswer { line_number: index + 1 } })
  }

  all
}

pub fn line_for(answer: Answer) -> Text { "{json.encode(answer)}\n" }

pub fn save(buildings: io.Folder, lines: [Text]) { buildings.save(name, lines.join("")) }
