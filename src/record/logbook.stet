// A private file of lines, in which an end that was cut short can be told from damage.
//
// After the header, each line is its size, a checksum of all the texts so far, and its own text.
// Each is synced before the next is written, so only the last can be torn.
import crc
import io

pub const name_prefix = ".reshape-run-"
const header = "reshape record 1\n"
const sector_bytes = 512

// So that nobody else's file is ever cut or added to.
type Name = Text where it.starts_with(name_prefix)

// Where the whole lines end, and their checksum.
pub data End { size: Size = 0, checksum: u32 = 0 }

pub data Damaged {}

fn line_after(end: End, text: [u8]) -> (List<u8>, End) {
  checksum = crc.crc32(end.checksum, text)
  rest = concat(["{checksum.hex(8)} ", text, "\n"])
  line = concat(["{rest.size} ", rest])
  (line, End { size: end.size + line.size, checksum })
}

// Whether these last bytes of a file, which start at `offset`, can be part of one line. A kill
// leaves the line's start, and a power cut may also leave zeros in place of whole sectors.
fn is_torn_line(tail: [u8], offset: Size) -> Bool {
  for at in 1..tail.size {
    if tail[at - 1] == '\n' { return false }
    if (tail[at - 1] == 0) != (tail[at] == 0) and (offset + at) % sector_bytes != 0 { return false }
  }

  (digits, rest) = tail.cut(0).0.cut(' ')
  if rest is none { return digits.all(byte => byte.is_digit()) }
  size = digits.parse_digits(10) else return false
  found = tail.size - digits.size - 1
  if tail.has(0) { found <= size } else { found < size and not tail.has('\n') }
}

// Returns the text of each whole line.
pub fn parse(saved: [u8]) -> (List<[u8]>, End) {
  var texts = List<[u8]>()
  if not saved.starts_with(header) {
    is_torn = header.bytes.starts_with(saved) or saved.all(byte => byte == 0)
    if not is_torn or saved.size > header.size { fail Damaged {} }
    return (texts, End {})
  }

  var end = End { size: header.size }
  loop {
    rest = saved[end.size..]
    text = (rest.cut('\n').0.cut(' ').1 else break).cut(' ').1 else break
    (line, next) = line_after(end, text)
    if not rest.starts_with(line) { break }
    texts.push(text)
    end = next
  }

  if not is_torn_line(saved[end.size..], end.size) { fail Damaged {} }
  (texts, end)
}

pub type Logbook {
  folder: read io.Folder,
  name: Name,
  end: End?,  // none until the file has been created
  appender: io.Appender? = none,
}

// Nothing is created or opened until there's a line to add.
pub fn Logbook.new(folder: io.Folder, name: Str, end: End?) -> Logbook {
  Logbook { folder, name, end }
}

// The line is on the disk when this returns.
pub fn Logbook.add(edit self, text: Str) {
  require not text.has('\n') and not text.has(0)

  if @end is none {
    _ = @folder.create_new(@name, replacing: none, mode: 0o600)
    @end = End {}
  }

  if @end?.size == 0 { @write(header, End { size: header.size }) }
  (line, next) = line_after(@end else panic("the file was created above"), text)
  @write(line, next)
}

// After a failure the file is opened again, and whatever that failure left is cut off.
fn Logbook.write(edit self, bytes: [u8], next: End) {
  var appender = @appender.take() else @reopen(next.size - bytes.size)
  appender.add(bytes)
  appender.sync()
  @appender = appender
  @end = next
}

fn Logbook.reopen(self, size: Size) -> io.Appender {
  var appender = @folder.open_appender(@name, wait: 0s, mode: 0o600)
  appender.cut_to(size)

  // Or else a power cut could mix the torn line with the one that replaces it.
  appender.sync()
  appender
}
