// Reads what `plan` printed as a person would, with none of the program's own code.

// Where each folder that the plan names will be. All the paths start with the building's name.
pub data PrintedPlan { destinations: Map<Text, Text> }

pub fn PrintedPlan.new(output: Str) -> PrintedPlan {
  var building = "", destinations = Map<Text, Text>()
  for line in output.lines() {
    if not line.starts_with(" ") { building = line }
    (verb, some(rest)) = line.trim().cut(' ') else continue
    if verb == "move" and rest.trim().cut_text(" -> ") is (from, some(to)) {
      destinations["{building}/{from}"] = "{building}/{to.cut_text("  (").0}"
    } else if verb is "ask" | "hold" | "leave" {
      path = "{building}/{rest.trim().cut(':').0}"
      destinations[path] = path
    }
  }

  PrintedPlan { destinations }
}

// A file goes where the line about the nearest folder above it says.
pub fn PrintedPlan.destination_of(self, path: Str) -> Text {
  if @destinations.get(path) is some(destination) { return destination }
  (parent, some(name)) = path.cut_last('/') else return path
  "{@destination_of(parent)}/{name}"
}
