import ./routes { Route, path_text }

fn path_of(text: Str) -> List<Name> { text.split('/').map(part => Name { text: part }) }

fn move_of(from: Str, to: Str, brings: [Text] = []) -> Move {
  route =
    Route.between(path_of(from), path_of(to), false) else panic("there are no numbers to lose")
  Move { route, except: [], brings, reason: :exact_name }
}

fn sources(moves: [Move]) -> List<Text> { moves.map(move => path_text(move.route.from)) }

test "a folder leaves before another arrives in its place, or inside it" {
  arriving = each(
    move_of("Pics", "Photos", brings: ["Bills"]),
    move_of("Pics", "Photos/Bills"),
    move_of("Pics", "Photos/Bills/Old"),
  )
  leaving = move_of("Photos/Bills", "Financials/Invoices/Paid")
  expect sources(in_order([arriving, leaving])) == ["Photos/Bills", "Pics"]
}

test "a section's own folder still arrives before those that go into it" {
  moves: List<Move> = [
    move_of("Roof pics", "Photos/Roof pics"),
    move_of("Photos/Bills", "Financials/Invoices/Paid"),
    move_of("Pics", "Photos", brings: ["Bills"]),
    move_of("Receipts", "Financials/Invoices"),
  ]
  expect sources(in_order(moves)) == ["Receipts", "Photos/Bills", "Pics", "Roof pics"]
}

test "a move inside a section goes first if it's in the way of the section's own" {
  moves: List<Move> = [
    move_of("Repairs", "Maintenance", brings: ["Bob"]),
    move_of("Tickets", "Maintenance/Work Orders"),
    move_of("Maintenance/Bob", "Maintenance/Reports"),
  ]
  expect sources(in_order(moves)) == ["Maintenance/Bob", "Repairs", "Tickets"]
}

test "names that differ from a section's only in case don't wait for each other" {
  expect in_order([move_of("PHOTOS", "Photos"), move_of("photos", "Photos")]).size == 2
}

test "a deadlock names just the moves that are stuck" {
  there = move_of("Units/Bob", "Photos/Bob")
  back = move_of("Photos/Bob", "Units/Bob")
  _ = in_order([there, move_of("Bills", "Invoices"), back]) catch e {
    expect sources(e.moves) == ["Units/Bob", "Photos/Bob"]
    return
  }

  panic("expected a deadlock")
}
