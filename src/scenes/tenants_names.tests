// When a tenant's name is dropped from an apartment's folder.
import random
import server/scenarios { CommandResult, run_command }
import /src/testing/commands { answer_elsewhere, apply_unattended, expect_plan, expect_undo }
import /src/testing/drawn_apartments
import /src/testing/drawn_buildings { drawn_replies }
import /src/testing/fixtures { example_outline, units_outline }
import /src/testing/machine { snapshot, whereabouts, with_buildings, write_answers }

test "a tenant's name is dropped, and undo brings it back" with scenarios {
  paths: List<Text> = [
    "Oak/Apt 101 (Smith)/Lease/a.pdf",
    "Oak/Apt 101 (Smith)/Pics/a.jpg",
    "Oak/Apt 101 (Smith)/keys.txt",
    "Oak/Apt 102 - Ann Jones/Lease/b.pdf",
    "Oak/Apt 4B (O'Brien & Diaz-Lopez)/Pics/c.jpg",
    "Elm/Unit 101 Patel/Lease/d.pdf",
  ]

  lines = """
    Elm
      move    Unit 101 Patel -> Units/Unit 101  (spelling 100, parents 0, contents +15)
      create  Insurance
      create  Photos
      create  Units/Unit 101/Photos
    Oak
      move    Apt 101 (Smith) -> Units/Unit 101  (spelling 100, parents 0, contents +15)
      move    Apt 102 - Ann Jones -> Units/Unit 102  (spelling 100, parents 0, contents +15)
      move    Apt 4B (O'Brien & Diaz-Lopez) -> Units/Unit 4B  (spelling 100, parents 0, contents +15)
      move    Apt 101 (Smith)/Pics -> Units/Unit 101/Photos  (spelling 100, parents +15, contents +15)
      move    Apt 4B (O'Brien & Diaz-Lopez)/Pics -> Units/Unit 4B/Photos  (spelling 100, parents +15, contents +15)
      create  Insurance
      create  Photos
      create  Units/Unit 102/Photos
      create  Units/Unit 4B/Lease
    2 buildings: 0 already in shape, 6 folders to move, 7 sections to create, 0 folders waiting
    """
  with_buildings(units_outline, paths, () => {
    before = snapshot()
    expect run_command("plan outline all") == CommandResult { stdout: "{lines}\n" }
    done = lines.replace(" to move", " moved").replace(" to create", " created")
    expect run_command("apply outline all") == CommandResult { stdout: "{done}\n" }
    expect run_command("plan outline all").stdout
      == "2 buildings: 2 already in shape, 0 folders to move, 0 sections to create, 0 folders waiting\n"
    expect_undo(0, """
      Elm
        back    Units/Unit 101/Lease/d.pdf -> Unit 101 Patel/Lease/d.pdf
      Oak
        back    Units/Unit 101/Lease/a.pdf -> Apt 101 (Smith)/Lease/a.pdf
        back    Units/Unit 101/Photos/a.jpg -> Apt 101 (Smith)/Pics/a.jpg
        back    Units/Unit 101/keys.txt -> Apt 101 (Smith)/keys.txt
        back    Units/Unit 102/Lease/b.pdf -> Apt 102 - Ann Jones/Lease/b.pdf
        back    Units/Unit 4B/Photos/c.jpg -> Apt 4B (O'Brien & Diaz-Lopez)/Pics/c.jpg
      2 buildings: 6 files put back, 0 held, 0 gone, 0 answers forgotten
      """)
    expect snapshot() == before
  })
}

test "a bare number before a name has to be plainly an apartment's" with scenarios {
  paths: List<Text> = [
    "Oak/Units/103 Lee/Lease/a.pdf",
    "Oak/Units/104 (Núñez)/Pics/a.jpg",
    "Elm/Units/2 Bedroom/Pics/a.jpg",
    "Elm/Units/2019 Smith/Lease/a.pdf",
    "Elm/105 Park/Lease/a.pdf",
  ]

  expect_plan(paths, """
    Elm
      create  Insurance
      create  Photos
      ask     105 Park: Units/Unit 105?
      ask     Units/2 Bedroom: Units/Unit 2?
      ask     Units/2019 Smith: Units/Unit 2019?
    Oak
      move    Units/103 Lee -> Units/Unit 103  (spelling 100, parents +15, contents +15)
      move    Units/104 (Núñez) -> Units/Unit 104  (spelling 100, parents +15, contents +15)
      move    Units/104 (Núñez)/Pics -> Units/Unit 104/Photos  (spelling 100, parents +15, contents +15)
      create  Insurance
      create  Photos
      create  Units/Unit 103/Photos
      create  Units/Unit 104/Lease
    2 buildings: 0 already in shape, 3 folders to move, 6 sections to create, 3 folders waiting
    """)
}

test "a subject or an initial isn't a tenant's name, but a note passes for one" with scenarios {
  paths: List<Text> = [
    "Oak/Apt 1 (Leese)/a.pdf",
    "Oak/Apt 3 (Smith lease)/a.pdf",
    "Oak/Apt 5 (J. Smith)/Lease/a.pdf",
    "Oak/Apt 7 eviction/a.pdf",
    "Oak/Apt 8 (vacant)/Pics/a.jpg",
  ]

  expect_plan(paths, """
    Oak
      move    Apt 8 (vacant) -> Units/Unit 8  (spelling 100, parents 0, contents +15)
      move    Apt 1 (Leese) -> Units/Unit 1/Lease  (spelling 90, parents +15, contents +15)
      move    Apt 8 (vacant)/Pics -> Units/Unit 8/Photos  (spelling 100, parents +15, contents +15)
      create  Insurance
      create  Photos
      create  Units/Unit 1/Photos
      create  Units/Unit 8/Lease
      ask     Apt 3 (Smith lease): Units/Unit 3/Lease/Apt 3 (Smith lease)?
      hold    Apt 5 (J. Smith): it may name more than one apartment
      ask     Apt 7 eviction: Units/Unit 7?
    1 building: 0 already in shape, 3 folders to move, 4 sections to create, 3 folders waiting
    """)
}

test "a tenant's name isn't dropped beside another sort of its number" with scenarios {
  paths: List<Text> = [
    "Oak/Apt 12 bis/Lease/a.pdf",
    "Oak/Apt 12/Lease/a.pdf",
    "Oak/Apt 7 (Cedar House)/Lease/a.pdf",
    "Oak/Apt 7 (Maple House)/Lease/a.pdf",
    "Oak/Units/120 Elm Street/Lease/a.pdf",
    "Oak/Units/120 Pine Street/Lease/a.pdf",
    "Oak/Apt 3 Loft/Lease/a.pdf",
    "Oak/Units/Unit 3/Lease/a.pdf",
    "Oak/Apt 8 (Smith)/Lease/a.pdf",
  ]

  expect_plan(paths, """
    Oak
      move    Apt 12 -> Units/Unit 12  (spelling 100, parents 0, contents +15)
      move    Apt 8 (Smith) -> Units/Unit 8  (spelling 100, parents 0, contents +15)
      create  Insurance
      create  Photos
      create  Units/Unit 12/Photos
      create  Units/Unit 8/Photos
      create  Units/Unit 3/Photos
      ask     Apt 12 bis: Units/Unit 12?
      ask     Apt 3 Loft: Units/Unit 3?
      ask     Apt 7 (Cedar House): Units/Unit 7?
      ask     Apt 7 (Maple House): Units/Unit 7?
      ask     Units/120 Elm Street: Units/Unit 120?
      ask     Units/120 Pine Street: Units/Unit 120?
    1 building: 0 already in shape, 2 folders to move, 5 sections to create, 6 folders waiting
    """)
}

test "an answer that was saved about a tenant's folder comes first" with scenarios {
  with_buildings(
    units_outline,
    ["Oak/Apt 101 (Smith)/Pics/a.jpg", "Oak/Apt 102 (Jones)/Pics/b.jpg"],
    () => {
      write_answers(
        `{"situation":{"words":["smith"],"numbers":["apartment"],"parent":"","has_subfolders":true,"mostly":"pictures"},"choice":{"goes_inside":"Insurance"},"folder":"Oak/Apt 101 (Smith)"}`
      )
      lines = """
        Oak
          move    Apt 101 (Smith) -> Insurance/Apt 101 (Smith)  (as answered)
          move    Apt 102 (Jones) -> Units/Unit 102  (spelling 100, parents 0, contents +15)
          move    Apt 102 (Jones)/Pics -> Units/Unit 102/Photos  (spelling 100, parents +15, contents +15)
          create  Photos
          create  Units/Unit 102/Lease
        1 building: 0 already in shape, 3 folders to move, 2 sections to create, 0 folders waiting
        """
      expect run_command("plan outline all") == CommandResult { stdout: "{lines}\n" }
    },
  )
}

test "no hint merges two apartments that differ by what passes for a tenant's name" (seed: u64)
    with scenarios {
  set_time_limit(120s)
  var rng = random.new(seed)
  drawn = drawn_apartments.namesakes_like_tenants(edit rng, "Oak")
  paths = drawn.map(file => file.path)
  with_buildings(example_outline, paths, () => {
    answer_elsewhere(paths.map(path => path.replace("Oak/", "Elm/")), drawn_replies(edit rng, 5))
    apply_unattended()

    // A folder that holds no section has no tenant, so a hint may take its word for a subject.
    owned = drawn.filter(file => {
      file.owners == ["120"]
        or ["/Lease/", "/Pics/", "/Photos/"].any(each => file.path.contains(each))
    })

    drawn_apartments.expect_none_is_in_another_unit(owned, whereabouts())
  })
}
