// Each file reaches its own apartment, and never another.
import random
import server/scenarios { run_command }
import /src/testing/commands { answer_elsewhere, apply, apply_unattended, expect_plan }
import /src/testing/drawn_apartments
import /src/testing/drawn_buildings { drawn_replies }
import /src/testing/fixtures { example_outline, reports_outline, units_outline }
import /src/testing/machine { files, whereabouts, with_buildings }

test "apartment -1 isn't apartment 1" with scenarios {
  paths: List<Text> = [
    "Elm/Units/-3/Lease/a.pdf",
    "Elm/Units/-3/Photos/a.jpg",
    "Elm/Units/3/Lease/b.pdf",
    "Elm/Units/3/Photos/b.jpg",
    "Oak/Apt -1/Lease/a.pdf",
    "Oak/Apt -1/Photos/a.jpg",
    "Oak/Apt 1/Lease/b.pdf",
    "Oak/Apt 1/Photos/b.jpg",
  ]

  expect_plan(paths, """
    Elm
      move    Units/-3 -> Units/Unit -3  (spelling 100, parents +15, contents +15)
      move    Units/3 -> Units/Unit 3  (spelling 100, parents +15, contents +15)
      create  Insurance
      create  Photos
    Oak
      move    Apt -1 -> Units/Unit -1  (spelling 100, parents 0, contents +15)
      move    Apt 1 -> Units/Unit 1  (spelling 100, parents 0, contents +15)
      create  Insurance
      create  Photos
    2 buildings: 0 already in shape, 4 folders to move, 4 sections to create, 0 folders waiting
    """)
}

test "a dash that only joins Apt to 1 doesn't lead into Unit -1" with scenarios {
  paths: List<Text> = [
    "Oak/Units/Unit -1/Lease/a.pdf",
    "Oak/Units/Unit -1/Photos/a.jpg",
    "Oak/Apt - 1/Lease/b.pdf",
    "Oak/Apt-1/Photos/b.jpg",
  ]

  expect_plan(paths, """
    Oak
      move    Apt - 1 -> Units/Unit 1  (spelling 100, parents 0, contents +15)
      move    Apt-1 -> Units/Unit 1  (spelling 100, parents 0, contents +15)
      create  Insurance
      create  Photos
    1 building: 0 already in shape, 2 folders to move, 2 sections to create, 0 folders waiting
    """)
}

test "an apartment's number may be a word" with scenarios {
  paths: List<Text> = ["Oak/Apt One/Pics/a.jpg", "Oak/Apt One/Lease/a.pdf"]

  expect_plan(paths, """
    Oak
      move    Apt One -> Units/Unit One  (spelling 100, parents 0, contents +15)
      move    Apt One/Pics -> Units/Unit One/Photos  (spelling 100, parents +15, contents +15)
      create  Insurance
      create  Photos
    1 building: 0 already in shape, 2 folders to move, 2 sections to create, 0 folders waiting
    """)
}

test "an apartment's photos reach it, though its name has only letters" with scenarios {
  with_buildings(units_outline, ["Oak/Apt PH/Lease/a.pdf", "Oak/Apt PH pics/a.jpg"], () => {
    expect run_command("apply --no-questions outline all").stdout == """
      Oak
        move    Apt PH -> Units/Unit PH  (spelling 100, parents 0, contents +15)
        move    Apt PH pics -> Units/Unit PH/Photos  (spelling 100, parents +15, contents +15)
        create  Insurance
        create  Photos
      1 building: 0 already in shape, 2 folders moved, 2 sections created, 0 folders waiting

      """
    expect run_command("plan outline all").stdout
      == "1 building: 1 already in shape, 0 folders to move, 0 sections to create, 0 folders waiting\n"
  })
}

test "letters in mid-name are only an apartment's if its own building has it" with scenarios {
  paths: List<Text> = [
    "Elm/Units/Unit Garden/Photos/a.jpg",
    "Elm/Apt Garden lease/a.pdf",
    "Oak/Apt AC photos/a.jpg",
    "Oak/Apt Garden photos/a.jpg",
  ]

  expect_plan(paths, """
    Elm
      move    Apt Garden lease -> Units/Unit Garden/Lease  (spelling 100, parents +15, contents +15)
      create  Insurance
      create  Photos
    Oak
      move    Apt AC photos -> Photos/Apt AC photos  (spelling 55, parents +15, contents +15)
      move    Apt Garden photos -> Photos/Apt Garden photos  (spelling 55, parents +15, contents +15)
      create  Insurance
      create  Units
    2 buildings: 0 already in shape, 3 folders to move, 4 sections to create, 0 folders waiting
    """)
}

test "two letters or a repeated number may name another apartment" with scenarios {
  paths: List<Text> = [
    "Oak/Apt 5-LL/Lease/a.pdf",
    "Oak/Units/Unit 5LL/Lease/a.pdf",
    "Oak/Apt 12-ph (Smith)/Lease/a.pdf",
    "Oak/Apt 6 LL/Lease/a.pdf",
    "Oak/Apt 8 Li/Lease/a.pdf",
    "Oak/Apt 2_1/Lease/a.pdf",
    "Oak/Apt 2_2/Lease/a.pdf",
    "Oak/Apt 3 - 3/Lease/a.pdf",
    "Oak/Units/Unit 4-AB/Lease/a.pdf",
  ]

  expect_plan(paths, """
    Oak
      move    Apt 8 Li -> Units/Unit 8  (spelling 100, parents 0, contents +15)
      create  Insurance
      create  Photos
      create  Units/Unit 8/Photos
      create  Units/Unit 5LL/Photos
      hold    Apt 12-ph (Smith): it may name more than one apartment
      hold    Apt 2_1: it may name more than one apartment
      hold    Apt 2_2: it may name more than one apartment
      hold    Apt 3 - 3: it may name more than one apartment
      hold    Apt 5-LL: it may name more than one apartment
      hold    Apt 6 LL: it may name more than one apartment
      hold    Units/Unit 4-AB: it may name more than one apartment
    1 building: 0 already in shape, 1 folder to move, 4 sections to create, 7 folders waiting
    """)
}

test "however apartments are named, each file reaches its own or stays out of them all" (seed: u64)
    with scenarios {
  set_time_limit(120s)
  var rng = random.new(seed)
  drawn = drawn_apartments.building(edit rng, "Oak")
  with_buildings(example_outline, drawn.map(file => file.path), () => {
    apply_unattended()
    drawn_apartments.expect_apartments_are_apart(drawn, whereabouts())
  })
}

test "a floor or a date never takes an apartment's files into another" (seed: u64) with scenarios {
  set_time_limit(120s)
  var rng = random.new(seed)
  drawn = drawn_apartments.grouped_building(edit rng, "Oak")
  with_buildings(example_outline, drawn.map(file => file.path), () => {
    apply_unattended()
    drawn_apartments.expect_none_is_in_another_unit(drawn, whereabouts())
  })
}

test "no answer can send a folder to another apartment" with scenarios {
  with_buildings(
    reports_outline,
    ["Oak/Apt 4 Smith/a.pdf", "Oak/Unit 5/Lease/b.pdf", "Oak/Unit 5/Apt 6/c.pdf"],
    () => {
      output = run_command("apply outline all", input: "Unit 5/Lease\nUnit 4/Lease\n").stdout
      expect output.contains("That isn't one of the choices.")
      expect output.contains(
        "hold    Unit 5/Apt 6: it names one apartment, but is filed under another"
      )
      expect files().has("Oak/Unit 4/Lease/a.pdf") and files().has("Oak/Unit 5/Apt 6/c.pdf")
    },
  )
}

test "two apartments with one number are only merged if someone says so of each" with scenarios {
  oak: List<Text> = ["Oak/Apt 3 Front/c.pdf", "Oak/Apt 3 Rear/d.pdf"]
  others: List<Text> = ["Ash/Apt 1 Front/a.pdf", "Elm/Apt 2 Rear/b.pdf", "Fir/Apt 9 Rear/e.pdf"]
  with_buildings(reports_outline, oak + others, () => {
    apply("Unit 1\nUnit 2\n")
    expect files().has("Fir/Unit 9/e.pdf") and oak.all(path => files().has(path))

    // Once the first is Unit 3, the second still isn't.
    apply("Unit 3\n")
    apply_unattended()
    expect files().has("Oak/Unit 3/c.pdf") and files().has("Oak/Apt 3 Rear/d.pdf")

    apply("Unit 3\n")
    expect files().has("Oak/Unit 3/d.pdf")
  })
}

test "two apartments that their parents tell apart are only merged if someone says so of each"
    with scenarios {
  ash: List<Text> = ["Ash/North Building/Apt 1/a.pdf", "Ash/South Building/Apt 2/b.pdf"]
  oak: List<Text> = ["Oak/North Building/Apt 1/c.pdf", "Oak/South Building/Apt 1/d.pdf"]
  with_buildings(reports_outline, ash + oak, () => {
    apply("o\no\n")
    expect files().has("Ash/Unit 2/b.pdf") and oak.all(path => files().has(path))

    // Once the first is Unit 1, the second still isn't.
    apply("o\n")
    apply_unattended()
    expect files().has("Oak/Unit 1/c.pdf") and files().has("Oak/South Building/Apt 1/d.pdf")
  })
}

test "whatever was answered about its twin, no file in a building goes to another apartment" (
  seed: u64,
) with scenarios {
  set_time_limit(120s)
  var rng = random.new(seed)
  drawn = drawn_apartments.building(edit rng, "Oak")
  paths = drawn.map(file => file.path)
  with_buildings(example_outline, paths, () => {
    answer_elsewhere(paths.map(path => path.replace("Oak/", "Elm/")), drawn_replies(edit rng, 30))
    apply_unattended()

    // Someone may say that "03 Repairs" is Unit 03, which takes it from no apartment.
    owned = drawn.filter(file => not file.owners.is_empty())
    drawn_apartments.expect_none_is_in_another_unit(owned, whereabouts())
  })
}

test "whatever was answered about their twins, two apartments with one number stay apart" (
  seed: u64,
) with scenarios {
  set_time_limit(120s)
  var rng = random.new(seed)
  drawn = drawn_apartments.namesakes(edit rng, "Oak")
  paths = drawn.map(file => file.path)
  with_buildings(example_outline, paths, () => {
    answer_elsewhere(paths.map(path => path.replace("Oak/", "Elm/")), drawn_replies(edit rng, 30))
    apply_unattended()
    drawn_apartments.expect_none_is_in_another_unit(drawn, whereabouts())
  })
}
