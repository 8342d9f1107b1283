// A date isn't taken for an apartment.
import server/scenarios
import /src/testing/commands { apply, expect_plan }
import /src/testing/fixtures { reports_outline }
import /src/testing/machine { saved_answers, whereabouts, with_buildings, write_answers }

test "a quarter or a fiscal year is a date" with scenarios {
  expect_plan(["Oak/Leases/FY19/a.pdf", "Oak/Leases/Q1/a.pdf", "Oak/Pics/Q1/a.jpg"], """
    Oak
      move    Pics -> Photos  (spelling 100, parents +15, contents +15)
      create  Insurance
      create  Units
      ask     Leases/FY19: Units/Unit FY19/Lease?
      ask     Leases/Q1: Units/Unit Q1/Lease?
    1 building: 0 already in shape, 1 folder to move, 2 sections to create, 2 folders waiting
    """)
}

test "Apt Q1, Q5 and 1Q are apartments" with scenarios {
  paths: List<Text> = [
    "Oak/Apt Q1/Lease/a.pdf",
    "Oak/Apt Q1/Photos/a.jpg",
    "Oak/Leases/1Q/a.pdf",
    "Oak/Leases/Q5/a.pdf",
  ]

  expect_plan(paths, """
    Oak
      move    Apt Q1 -> Units/Unit Q1  (spelling 100, parents 0, contents +15)
      move    Leases/1Q -> Units/Unit 1Q/Lease  (spelling 100, parents +15, contents +15)
      move    Leases/Q5 -> Units/Unit Q5/Lease  (spelling 100, parents +15, contents +15)
      create  Insurance
      create  Photos
      create  Units/Unit 1Q/Photos
      create  Units/Unit Q5/Photos
    1 building: 0 already in shape, 3 folders to move, 4 sections to create, 0 folders waiting
    """)
}

test "a date becomes no apartment, by itself or by an answer about one" with scenarios {
  paths: List<Text> = [
    "Oak/2019/5/Photos/roof.jpg",
    "Oak/Q1/Photos/a.jpg",
    "Oak/8/Lease/a.pdf",
    "Oak/Units/Unit 5/Lease/a.pdf",
    "Oak/Lease/12-31-23/a.pdf",
    "Oak/Lease/01152019/a.pdf",
    "Elm/Insurance/a.pdf",
    "Elm/Photos/a.jpg",
    "Elm/Units/Unit 7/Lease/a.pdf",
    "Elm/Units/Unit 7/Photos/a.jpg",
  ]

  saved: List<Text> = [
    `{"situation":{"words":[],"numbers":["other"],"parent":"","has_subfolders":true,"mostly":"documents"},"choice":{"becomes":"Units/Unit {number}"},"folder":"Elm/7"}`,
  ]

  expect_plan(
    paths,
    """
      Oak
        move    8 -> Units/Unit 8  (as answered)
        create  Insurance
        create  Photos
        create  Units/Unit 8/Photos
        create  Units/Unit 5/Photos
        ask     2019: no match
        ask     Lease/01152019: Units/Unit 01152019/Lease?
        ask     Lease/12-31-23: Units/Unit 12-31-23/Lease?
        ask     Q1: Units/Unit Q1?
      2 buildings: 1 already in shape, 1 folder to move, 4 sections to create, 4 folders waiting
      """,
    saved,
  )
}

test "an apartment doesn't follow an answer about a date" with scenarios {
  with_buildings(reports_outline, ["Elm/Q1/a.pdf", "Oak/5/Lease/a.pdf", "Oak/Q2/b.pdf"], () => {
    apply("Financials/Reports\n")
    expect whereabouts().values()
      == ["Elm/Financials/Reports/Q1/a.pdf", "Oak/5/Lease/a.pdf", "Oak/Financials/Reports/Q2/b.pdf"]
  })
}

test "an answer that was saved about a date serves other dates alone, and stays as it was saved"
    with scenarios {
  saved = `{"situation":{"words":[],"numbers":["other"],"parent":"","has_subfolders":false,"mostly":"documents"},"choice":{"becomes":"Financials/Reports"},"folder":"Elm/Q1"}`
  with_buildings(reports_outline, ["Oak/5/a.pdf", "Oak/Q2/b.pdf"], () => {
    write_answers(saved)
    apply("k\n")
    expect whereabouts().values() == ["Oak/5/a.pdf", "Oak/Financials/Reports/Q2/b.pdf"]
    expect saved_answers().starts_with(saved)
  })
}
