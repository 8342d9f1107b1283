import ./changes { Original }

const open = Permissions { mode: 0o755, user: 0, group: 0 }

fn renamed(from: Str, to: Str, contents: Contents = [("", :file)]) -> Change {
  :renamed(Original { path: from, above: [], contents }, to)
}

test "a renamed folder's effects are in the order that records rely on" {
  contents: Contents = [
    ("", :folder(open)),
    ("/Roof", :folder(open)),
    ("/Roof/a", :file),
    ("/Roofer", :file),
  ]
  change = renamed("Pics", "Photos", contents)
  expect Ledger([change]).rows.filter_map(row => row.rename_start) == [1, 0]
  expect effects_of(change) == [
    :made("Photos"),
    :made("Photos/Roof"),
    :moved("Pics/Roof/a", "Photos/Roof/a"),
    :removed("Pics/Roof", open),
    :moved("Pics/Roofer", "Photos/Roofer"),
    :removed("Pics", open),
  ]
}

test "a file that moved twice isn't confused with one that took its place" {
  var ledger = Ledger([renamed("a", "b"), renamed("b", "c"), renamed("d", "b")])
  expect ledger.rows.map(row => row.first) == [0, 0, 2]
  expect ledger.whereabouts(0) == "c" and ledger.whereabouts(2) == "b"
  ledger.settle(Span.just(1))
  expect ledger.whereabouts(0) == "b" and ledger.left_at(0) == "c"
}

test "a folder that has returned isn't removed for having been made later" {
  var ledger = Ledger([renamed("Photos", "Insurance", [("", :folder(open))]), :made("Photos")])
  ledger.settle(Span.just(1))
  expect ledger.rows.map(row => row.is_pending) == [true, false, false]
}
