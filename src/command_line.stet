// Reads the command line so that BUILDINGS is always its second operand, and OUTLINE never is.
//
// The limits in package.stet can only name an operand by its position. So "undo" is read as a first
// operand, in OUTLINE's place, though to the user it's a command like the others.
import cli

// Reshapes each building's folder in BUILDINGS to the standard outline in the file OUTLINE.
type Usage =
  | plan(outline: Text, buildings: Text)          // show what would be done, and change nothing
  | apply(outline: Text, buildings: Text, Apply)  // do it, and ask about the rest
  | undo(buildings: Text, Undo)                   // take back the latest run that's left

pub data Apply {
  no_questions: Bool,  // list the folders that need an answer, without asking
}

data Undo {
  plan: Bool,       // show what would happen, and change nothing
  building: Text?,  // take back only this building's part
}

Usage is cli.Cli
Undo is cli.Cli { building as "--building NAME" }

pub type Command =
  | plan(outline: cli.File, buildings: cli.File)
  | apply(outline: cli.File, buildings: cli.File, Apply)

// An undo has no `command`, and the other fields are its own.
pub data Arguments {
  undo: Text?,
  buildings: cli.File?,
  plan: Bool,
  building: Text?,
  command: Command?,
}

pub Arguments is cli.Cli {
  undo as "UNDO", buildings as "BUILDINGS", command as "COMMAND"
}

// Fails with the help, or with what's wrong, unless the line is one of the three commands.
pub fn check_usage() {
  words: List<Text> = Env.args().map(argument => "{argument}")
  _ = cli.parse<Usage>("reshape", words.map(word => word[..]))
}
