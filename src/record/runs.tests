import io
import system { FakeDisk }
import ./changes { Original }
import ./journal { Journal }

with Fs, Disk, FileInfo, FileControl = FakeDisk.new()

// Writes a record with a line for each entry, and reads it back.
fn parts_of(lines: [(Text, Entry)]) -> List<Part> {
  folder = io.Folder.open_to_edit(".")
  var record = Journal.for_new_run(folder)
  for (building, entry) in lines {
    record.turn_to(building)
    record.save([entry])
  }

  parse(folder.read(journal.file_name(1))).parts
}

test "each building has the changes that were made, and perhaps one that's in doubt" {
  lines: List<(Text, Entry)> = [
    ("Elm", :changing(:made("a"))),
    ("Oak", :changing(:made("b"))),
    ("Oak", :not_changed),
    ("Oak", :changing(:made("c"))),
    ("Oak", :changed),
  ]

  expect parts_of(lines) == [
    Part { building: "Elm", unconfirmed: :made("a") },
    Part { building: "Oak", changes: [:made("c")] },
  ]
}

test "a record that names what can't be a building is damaged" {
  building: Text = each("", ".", "..", "Oak/Photos", "/", ".hidden")
  expect parts_of([(building, :changing(:made("a")))]) fails Damaged {}
}

test "a record with a path that leaves its building is damaged" {
  (from, to, below) = each(
    ("../Elm/a", "b", ""),
    ("a", "../Elm/b", ""),
    ("/a", "b", ""),
    ("", "b", ""),
    ("a", "b", "/../../Elm/c"),
  )

  original = Original { path: from, above: [], contents: [(below, :file)] }
  expect parts_of([("Oak", :changing(:renamed(original, to)))]) fails Damaged {}
}

test "a record that confirms or settles what it never recorded is damaged" {
  entry = each(Entry.changed, Entry.not_changed, Entry.settled(Span.just(0)))
  expect parts_of([("Oak", entry)]) fails Damaged {}
}
