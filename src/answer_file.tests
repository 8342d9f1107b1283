test "answers read back as they were saved" (all: List<Answer>) {
  expect parse(all.map(line_for).join("")) == all
}

test "a damaged line is refused" { expect parse("\n\{oops") fails BadAnswer { line_number: 2 } }
