// The standard outline, and the reading of its file. README.md describes the format.
import unicode
import ./kinds { Kind }
import ./names { Name, Vocabulary }

const placeholder = "\{number}"

// A position in `Outline.sections`.
pub type SectionId = Size

// The building's own folder, which holds the top-level sections.
pub const top: SectionId = 0

pub data Section {
  name: Text,
  path: Text,  // as in Units/Unit {number}/Lease
  parent: SectionId,
  children: List<SectionId> = [],
  synonyms: List<Text> = [],
  phrases: List<List<Text>> = [],  // the words of its name and of each synonym
  kinds: List<Kind> = [],
  is_apartment: Bool = false,     // its name has the placeholder
  needs_apartment: Bool = false,  // its path has the placeholder
}

pub fn Section.is_leaf(self) -> Bool { @children.is_empty() }

pub fn Section.names(self) -> List<Text> { [@name] + @synonyms }

// Whether a folder has exactly this section's name. An apartment's number may be written in any
// way.
pub fn Section.is_named(self, name: Name) -> Bool {
  (before, some(after)) = @name.cut_text(placeholder) else return name.text == @name
  [number] = name.numbers else return false
  written = name.text.strip_prefix(before)?.strip_suffix(after) else return false
  written == written.trim() and squeezed(written) == squeezed(number)
}

fn squeezed(number: Str) -> Text { unicode.upper(number.replace("-", "").replace(" ", "")) }

pub data Outline {
  sections: List<Section>,
  vocabulary: Vocabulary = Vocabulary {},
  // What one building already calls its apartments' folders, such as "Unit 4-b" for 4B.
  apartment_folders: Map<Text, Text> = Map(),
}

// Beside a section called {number}, one called 1099 is itself, and not an apartment.
pub fn Outline.child_named(self, parent: SectionId, name: Name) -> SectionId? {
  children = @sections[parent].children
  children.first_where(
    child => @sections[child].name == name.text and not @sections[child].is_apartment
  ) else children.first_where(child => @sections[child].is_named(name))
}

pub fn Outline.section_at(self, path: Str) -> SectionId? {
  if path.is_empty() { none } else { @sections.find_where(section => section.path == path) }
}

// Whether `inner` is `outer` itself, or is below it.
pub fn Outline.is_within(self, inner: SectionId, outer: SectionId) -> Bool {
  inner == outer or (inner != top and @is_within(@sections[inner].parent, outer))
}

pub fn Outline.apartment_section(self) -> SectionId? {
  @sections.find_where(section => section.is_apartment)
}

// The section's folder in a building. Returns none if that takes an apartment's number, and there's
// none, or it wouldn't be read back from the folder's name.
pub fn Outline.path_to(self, id: SectionId, apartment: Text?) -> List<Name>? {
  if id == top { return List<Name>() }
  section = @sections[id]
  above = try @path_to(section.parent, apartment)
  if not section.is_apartment { return above + [@vocabulary.read(section.name)] }

  number = try apartment
  name =
    @vocabulary.read(@apartment_folders.get(number) else section.name.replace(placeholder, number))
  if name.numbers != [number] { return none }
  above + [Name { ..name, apartment: number }]
}

pub table Problem  | message: Str {
  no_sections      | "there are no sections"
  bad_indent       | "the indentation doesn't match any line above"
  bad_name         | "a section's name can't be empty, start with a dot or have a slash"
  repeated_name    | "another section here has the same name"
  bad_kinds        | "expected a list such as [documents, spreadsheets, pictures, videos, mail, drawings]"
  kinds_on_parent  | "the section above lists kinds of files, so it can't have subsections"
  second_apartment | "\{number} may appear only once"
  fixed_apartment  | "write one section such as \"Unit \{number}\" for all the apartments"
}

pub data BadOutline { line_number: Int, problem: Problem }

// Reads "Name = synonym, synonym [kind, kind]".
fn parse_section(line: Str, parent_id: SectionId, parent: Section) -> Section {
  (labels, bracketed) = line.cut('[')
  var listed = List<Kind>()
  if bracketed is some(rest) {
    inside = rest.strip_suffix("]") else fail Problem.bad_kinds
    for word in inside.split(',') {
      listed.push(Kind.from_name(word.trim().lower_ascii()) else fail Problem.bad_kinds)
    }
  }

  (written, others) = labels.cut('=')
  name = written.trim()
  if name.is_empty() or name.starts_with(".") or name.has('/') or name.has(0) {
    fail Problem.bad_name
  }

  is_apartment = name.contains(placeholder)
  Section {
    name,
    path: if parent_id == top { name } else { "{parent.path}/{name}" },
    parent: parent_id,
    synonyms: (others else "").split(',').map(each => Text(each.trim())).filter(each => each != ""),
    kinds: listed,
    is_apartment,
    needs_apartment: is_apartment or parent.needs_apartment,
  }
}

fn Outline.add(edit self, line: Str, parent_id: SectionId) {
  parent = @sections[parent_id]
  if not parent.kinds.is_empty() { fail Problem.kinds_on_parent }
  var section = parse_section(line, parent_id, parent)
  if parent.children.any(other => names.key(@sections[other].name) == names.key(section.name)) {
    fail Problem.repeated_name
  }

  if section.name.count(placeholder) > if @apartment_section() is none { 1 } else { 0 } {
    fail Problem.second_apartment
  }

  for text in section.names() {
    name = Vocabulary {}.read(text.replace(placeholder, " "))
    if name.apartment is not none { fail Problem.fixed_apartment }
    if section.is_apartment {
      if name.words is [word] { @vocabulary.apartment_words.push(word) }
    } else if not name.words.is_empty() {
      section.phrases.push(name.words)
      if not name.numbers.is_empty() {
        section.phrases.push(name.words + name.unsigned_numbers())
        @vocabulary.titles.add(names.key(text))
      }
    }
  }

  id = @sections.size
  @sections[parent_id].children.push(id)
  @sections.push(section)
}

pub fn parse(text: Str) -> Outline {
  var outline = Outline { sections: [Section { name: "", path: "", parent: top }] }
  var open = List<(Str, SectionId)>()  // the latest section and those above it, with their indents
  for index, line in text.trim_prefix("\u{feff}").lines() {
    content = line.trim()
    if content.is_empty() or (content.starts_with("#") and not content.starts_with("#\{")) {
      continue
    }

    line_number = index + 1
    indent = line[..line.size - line.trim_start().size]
    if open.find_where(((other, _)) => other == indent) is some(sibling) {
      open.truncate(sibling)
    } else if open.last() is some((outer, _)) and not indent.starts_with(outer) {
      fail BadOutline { line_number, problem: :bad_indent }
    }

    parent = if open.last() is some((_, id)) { id } else { top }
    outline.add(content, parent) catch problem { fail BadOutline { line_number, problem } }
    open.push((indent, outline.sections.size - 1))
  }

  if outline.sections[top].is_leaf() { fail BadOutline { line_number: 1, problem: :no_sections } }
  outline
}
