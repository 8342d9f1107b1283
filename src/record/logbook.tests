import file_details
import system { FakeDisk }

with Fs, Disk, FileInfo, FileControl = FakeDisk.new()

const texts: List<Text> = ["one", "and two", "long ".repeat(250)]

fn written() -> List<u8> {
  folder = io.Folder.open_to_edit(".")
  var book = Logbook(folder, ".reshape-run-1", none)
  for text in texts { book.add(text) }
  io.read(".reshape-run-1")
}

fn texts_in(saved: [u8]) -> List<Text> { parse(saved).0.map(text => text.utf8_lossy()) }

test "lines read back, and only for the file's owner" {
  expect texts_in(written()) == texts
  expect file_details.metadata(".reshape-run-1", follow: false)?.mode == 0o600
}

test "a file that's cut short anywhere keeps its whole lines" {
  saved = written()
  for size in 0..saved.size {
    whole = saved[..size].count(byte => byte == '\n')
    expect texts_in(saved[..size]) == texts.first_items(max(whole - 1, 0))
  }
}

test "a change to any byte is damage" {
  saved = written()
  for at in 0..saved.size {
    for byte in "9x \n\0".bytes {
      var changed = copy saved
      changed[at] = byte
      if changed != saved { expect texts_in(changed) fails Damaged {} }
    }
  }
}

test "a missing line is damage, and so is a file that was never a logbook" {
  var lines = written().utf8_lossy().lines().map(line => "{line}\n")
  _ = lines.remove(each(0, 1, 2))
  expect texts_in(lines.join("")) fails Damaged {}
  expect texts_in(each("junk", "{header}junk", "\0".repeat(100))) fails Damaged {}
}

test "a line is added in place of a torn one" {
  saved = written()
  io.save(".reshape-run-1", saved[..saved.size - 9])
  folder = io.Folder.open_to_edit(".")
  var book = Logbook(folder, ".reshape-run-1", parse(io.read(".reshape-run-1")).1)
  book.add("three")
  expect texts_in(io.read(".reshape-run-1")) == ["one", "and two", "three"]
}

test "a power cut leaves no damage, and loses no line that was added" {
  folder = io.Folder.open_to_edit(".")
  var book = Logbook(folder, ".reshape-run-1", none), added = 0
  Disk.power_loss_after = each(0..14)
  for text in texts {
    book.add(text) catch _ { break }
    added += 1
  }

  Disk.restart(each(0..12))
  found = texts_in(io.read(".reshape-run-1") catch io.Error { reason: :missing, .. } { [] })
  expect found.size >= added and found == texts.first_items(found.size)
}

test "a line that fails doesn't spoil the next" {
  folder = io.Folder.open_to_edit(".")
  var book = Logbook(folder, ".reshape-run-1", none)
  book.add("one")
  Fs.failing_changes = [each(0, 1)]
  expect book.add("two") fails io.Error { .. }
  book.add("three")
  expect texts_in(io.read(".reshape-run-1")) == ["one", "three"]
}
