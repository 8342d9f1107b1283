// Reads what a command printed as a person would, with none of the program's own code.

// A line about one folder or file. `detail` is where a move leads, or else what follows the colon.
data Line { building: Text, verb: Text, path: Text, detail: Text }

fn Line.full_path(self) -> Text { "{@building}/{@path}" }

pub type Printout { lines: List<Line> }

pub fn Printout.new(output: Str) -> Printout {
  var building = "", lines = List<Line>()
  for line in output.lines() {
    if not line.starts_with(" ") { building = line }
    (verb, some(rest)) = line.trim().cut(' ') else continue
    if verb == "move" and rest.trim().cut_text(" -> ") is (path, some(to)) {
      lines.push(Line { building, verb, path, detail: to.cut_text("  (").0 })
    } else if verb is "ask" | "hold" | "leave" {
      (path, some(detail)) = rest.trim().cut_text(": ") else panic("no reason is given: {line}")
      lines.push(Line { building, verb, path, detail })
    }
  }

  Printout { lines }
}

// A file goes where the line about the nearest folder above it says. Both paths start with the
// building's name.
pub fn Printout.destination_of(self, path: Str) -> Text {
  if @lines.last_where(line => line.full_path() == path) is some(line) {
    return if line.verb == "move" { "{line.building}/{line.detail}" } else { Text(path) }
  }

  (parent, some(name)) = path.cut_last('/') else return path
  "{@destination_of(parent)}/{name}"
}

// Whether a file is anywhere in a folder that's asked about or held.
pub fn Printout.is_waiting(self, path: Str) -> Bool {
  @lines.any(line => line.verb is "ask" | "hold" and path.starts_with("{line.full_path()}/"))
}

// These paths are as printed, without their buildings.
pub fn Printout.held_as_private(self) -> List<Text> {
  @lines
    .filter(line => line.verb == "hold" and line.detail == "moving it would open it to more people")
    .map(line => line.path)
}

pub fn question_count(output: Str) -> Int { output.count("Where does ") }
