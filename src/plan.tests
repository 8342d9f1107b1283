fn path_of(text: Str) -> List<Name> { text.split('/').map(part => Name { text: part }) }

test "a move disturbs what it takes, and the folders around that" {
  route = Route.between(path_of("Misc/Repairs"), path_of("Maintenance"), false)
    else panic("there are no numbers to lose")
  move = Move { route, except: ["Reports"], brings: ["Bob"], reason: :exact_name }
  expect disturbs(move, path_of(each("Misc", "Misc/Repairs", "Misc/Repairs/Bob/Old")))
  expect not disturbs(move, path_of(each("Repairs", "Misc/Pics", "Misc/Repairs/Reports/Old")))
}
