// The kinds of files, which are told apart by their extensions.

pub table Kind | extensions: Str {
  documents    | "pdf doc docx odt rtf txt pages md"
  spreadsheets | "xls xlsx xlsm ods csv tsv numbers qbb qbw ofx"
  pictures     | "jpg jpeg png gif heic heif webp bmp tif tiff"
  videos       | "mp4 mov avi mkv m4v wmv"
  mail         | "eml msg mbox pst"
  drawings     | "dwg dxf dwf rvt skp svg vsdx"
}

const by_extension: Map<Text, Kind> = Map.of_pairs(
  Kind.all.flat_map(kind => kind.extensions.words().map(extension => (Text(extension), kind)))
)

pub fn of_file(name: Str) -> Kind? {
  (stem, some(extension)) = name.cut_last('.') else return none
  if stem.is_empty() { return none }
  by_extension.get(extension.lower_ascii())
}

test "a file's kind comes from its last extension" {
  expect of_file("Roof.2019.JPG") == :pictures
  expect of_file("lease.pdf") == :documents
  expect of_file(each("Thumbs.db", "pdf", ".pdf", "lease.pdf.part")) is none
}
