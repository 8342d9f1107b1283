// What `undo` takes back, and what it holds.
import file_details
import random
import server/scenarios { CommandResult, main_host, read_file, run_command, write_file }
import /src/testing/commands { apply, expect_undo, undo_as_planned }
import /src/testing/drawn_buildings { crowded_buildings, drawn_replies }
import /src/testing/drawn_permissions
import /src/testing/fixtures { example_outline, reports_outline, units_outline }
import /src/testing/machine {
  Snapshot, by_hand, files, folders, permissions, saved_answers, set_access, set_drawn_access,
  snapshot, whereabouts, with_buildings, with_modes, write_answers,
}
import /src/testing/printouts { Printout }

test "each undo goes one run further back, past any that changed nothing" with scenarios {
  with_buildings(reports_outline, ["Oak/Photos/a.jpg", "Oak/Pics/a.jpg"], () => {
    by_hand(all => all.make_folders("Oak/Pics/Empty"))
    set_access("Oak/Pics", 0o3775, user: 1, group: 2)
    before = snapshot()
    apply()
    write_file("all/Oak/Bills/b.pdf", "")
    apply()
    apply()
    expect_undo(0, """
      Oak
        back    Financials/Invoices/b.pdf -> Bills/b.pdf
      1 building: 1 file put back, 0 held, 0 gone, 0 answers forgotten
      """)
    by_hand(all => all.remove_tree("Oak/Bills"))
    expect_undo(0, """
      Oak
        back    Photos/a (2).jpg -> Pics/a.jpg
      1 building: 1 file put back, 0 held, 0 gone, 0 answers forgotten
      """)
    expect snapshot() == before
    expect_undo(0, "Nothing to undo")
  })
}

test "one building goes back to the latest run that has a part in it" with scenarios {
  with_buildings(reports_outline, ["Elm/Pics/a.jpg", "Oak/Pics/b.jpg"], () => {
    apply()
    write_file("all/Oak/Bills/c.pdf", "")
    apply()
    expect run_command("undo --building Elm all").exit_code == 0
    expect files() == ["Elm/Pics/a.jpg", "Oak/Financials/Invoices/c.pdf", "Oak/Photos/b.jpg"]
    expect run_command("undo --building Elm all") == CommandResult { stdout: "Nothing to undo\n" }
  })
}

test "a mistaken answer is taken back, a building at a time" with scenarios {
  ash: List<Text> = [
    "Insurance/a.pdf",
    "Photos/a.jpg",
    "Units/Unit 1/Lease/a.pdf",
    "Units/Unit 1/Photos/a.jpg",
  ]
  paths: List<Text> = [
    "Elm/Vendors/v.pdf",
    "Elm/Pics/roof.jpg",
    "Oak/Insurance/a.pdf",
    "Oak/Vendors/a.pdf",
    "Oak/Vendors/b.pdf",
    "Oak/Leases/Apt 4/lease.pdf",
    "Oak/Leases/Apt 4/.sync/one",
    "Oak/Leases/Apt 4/.sync/two",
  ]

  with_buildings(units_outline, paths + ash.map(path => "Ash/{path}"), () => {
    apply("Insurance\n")
    write_file("all/Elm/Policies/p.pdf", "")
    apply()
    expect_undo(0, """
      Elm
        back    Insurance/p.pdf -> Policies/p.pdf
      1 building: 1 file put back, 0 held, 0 gone, 0 answers forgotten
      """)

    oak = """
      Oak
        back    Insurance/a (2).pdf -> Vendors/a.pdf
        back    Insurance/b.pdf -> Vendors/b.pdf
        back    Units/Unit 4/Lease/.sync -> Leases/Apt 4/.sync
        back    Units/Unit 4/Lease/lease.pdf -> Leases/Apt 4/lease.pdf
      """
    expect run_command("undo --plan all").stdout == """
      Elm
        back    Insurance/v.pdf -> Vendors/v.pdf
        back    Photos/roof.jpg -> Pics/roof.jpg
      {oak}
      2 buildings: 6 files to put back, 0 held, 0 gone, 1 answer to forget

      """

    write_file("all/Oak/Units/Unit 4/Lease/renewal.pdf", "")
    write_file("all/Oak/Insurance/b.pdf", "edited since the run")
    summary = "1 building: 4 files put back, 0 held, 0 gone, 0 answers forgotten"
    expect_undo(0, "{oak}\n{summary}", options: "--building Oak")

    write_file("all/Elm/Pics/roof.jpg", "a newer picture")
    expect_undo(1, """
      Elm
        back    Insurance/v.pdf -> Vendors/v.pdf
        hold    Photos/roof.jpg: its old place is taken
      1 building: 1 file put back, 1 held, 0 gone, 1 answer forgotten
      """)
    expect_undo(1, """
      Elm
        hold    Photos/roof.jpg: its old place is taken
      1 building: 0 files put back, 1 held, 0 gone, 0 answers forgotten
      """)
    expect run_command("plan outline all").stdout == """
      Elm
        move    Pics -> Photos  (spelling 100, parents +15, contents +15)
        move    Policies -> Insurance  (spelling 100, parents +15, contents +15)
        create  Units
        ask     Vendors: no match
      Oak
        move    Leases/Apt 4 -> Units/Unit 4/Lease  (spelling 100, parents +15, contents +15)
        create  Photos
        create  Units/Unit 4/Photos
        ask     Vendors: no match
      3 buildings: 1 already in shape, 3 folders to move, 3 sections to create, 2 folders waiting

      """
  })
}

test "undo forgets only the undone run's answers about the undone building" with scenarios {
  with_buildings(reports_outline, ["Elm/Zork/a.pdf", "Oak/Bob/b.pdf", "Oak/Quux/c.pdf"], () => {
    apply("\nk\n")
    earlier = saved_answers()
    apply("k\nk\n")
    expect run_command("undo --building Oak all").stdout
      == "Oak\n1 building: 0 files put back, 0 held, 0 gone, 1 answer forgotten\n"
    expect saved_answers().contains("Elm/Zork") and not saved_answers().contains("Oak/Quux")
    expect_undo(0, "Elm\n1 building: 0 files put back, 0 held, 0 gone, 1 answer forgotten")
    expect saved_answers() == earlier and earlier.contains("Oak/Bob")
  })
}

test "undo doesn't skip a run whose only answer was deleted by hand" with scenarios {
  with_buildings(reports_outline, ["Oak/Bob/a.pdf"], () => {
    apply()
    apply("k\n")
    write_answers("")
    expect_undo(0, "Oak\n1 building: 0 files put back, 0 held, 0 gone, 0 answers forgotten")
    expect folders().has("Oak/Photos")
  })
}

test "undo keeps the work done since the run, and retries a held file until it's released"
    with scenarios {
  with_buildings(reports_outline, ["Oak/Pics/a.jpg", "Oak/Pics/b.jpg", "Oak/Pics/c.jpg"], () => {
    apply()
    by_hand(all => all.remove("Oak/Photos/b.jpg"))
    for path in ["Photos/a.jpg", "Photos/b.jpg/d", "Pics/c.jpg"] {
      write_file("all/Oak/{path}", "new")
    }

    expect_undo(1, """
      Oak
        back    Photos/a.jpg -> Pics/a.jpg
        gone    Photos/b.jpg
        hold    Photos/c.jpg: its old place is taken
      1 building: 1 file put back, 1 held, 1 gone, 0 answers forgotten
      """)
    expect read_file("all/Oak/Pics/a.jpg") == "new" and read_file("all/Oak/Pics/c.jpg") == "new"

    by_hand(all => all.rename("Oak/Pics/c.jpg", "Oak/Photos/a.jpg"))
    expect_undo(0, """
      Oak
        back    Photos/c.jpg -> Pics/c.jpg
      1 building: 1 file put back, 0 held, 0 gone, 0 answers forgotten
      """)
    expect files() == ["Oak/Photos/a.jpg", "Oak/Photos/b.jpg/d", "Oak/Pics/a.jpg", "Oak/Pics/c.jpg"]
  })
}

test "undo follows no link, in place of an old folder, a new one or a building" with scenarios {
  paths: List<Text> = ["Ash/Pics/a.jpg", "Oak/Bills/b.pdf", "Oak/Pics/c.jpg"]
  with_buildings(reports_outline, paths, () => {
    apply()
    by_hand(all => {
      all.rename("Ash", "Elm")
      all.rename("Oak/Photos", "Elm/Oak")
      for (at, to) in [("Ash", "Elm"), ("Oak/Bills", "../Elm"), ("Oak/Photos", "../Elm/Oak")] {
        file_details.make_symlink_below(all, at, to)
      }
    })

    before = files()
    expect_undo(1, """
      Ash
        gone    Photos/a.jpg
      Oak
        hold    Financials/Invoices/b.pdf: its old place is taken
        gone    Photos/c.jpg
      2 buildings: 0 files put back, 1 held, 2 gone, 0 answers forgotten
      """)
    expect files() == before
  })
}

test "a file in an empty folder's old place is reported until it's moved" with scenarios {
  with_buildings(reports_outline, ["Oak/a.txt"], () => {
    by_hand(all => all.make_folders("Oak/Pics"))
    before = snapshot()
    apply()
    write_file("all/Oak/Pics", "")
    result = undo_as_planned()
    expect result.exit_code == 1 and result.stderr == "reshape: all/Oak/Pics: it isn't a folder\n"
    by_hand(all => all.remove("Oak/Pics"))
    expect undo_as_planned().exit_code == 0 and snapshot() == before
  })
}

test "a parent that someone has removed since the run returns as it was" with scenarios {
  with_modes(["Misc/Pics/a.jpg", "Misc/b.txt"], [("Misc", 0o775)], () => {
    apply()
    by_hand(all => all.remove_tree("Oak/Misc"))
    expect undo_as_planned().exit_code == 0 and files() == ["Oak/Misc/Pics/a.jpg"]
    expect permissions()["Oak/Misc"].mode == 0o775
  })
}

test "a file isn't taken back to a more open place, until that's closed or its own is opened"
    with scenarios {
  (folder, mode) = each(("Oak/Policies", 0o700), ("Oak", 0o700), ("Oak/Insurance", 0o755))
  with_modes(["Insurance/a.pdf", "Policies/b.pdf"], [("Insurance", 0o700)], () => {
    apply()
    expect_undo(1, """
      Oak
        hold    Insurance/b.pdf: moving it would open it to more people
      1 building: 0 files put back, 1 held, 0 gone, 0 answers forgotten
      """)
    set_access(folder, mode)
    expect undo_as_planned().exit_code == 0 and permissions()[folder].mode == mode
    expect files() == ["Oak/Insurance/a.pdf", "Oak/Policies/b.pdf"]
  })
}

test "a folder that has been closed since the run keeps its files" with scenarios {
  with_buildings(reports_outline, ["Oak/Pics/Roof/a.jpg"], () => {
    apply()
    set_access(each("Oak/Photos", "Oak/Photos/Roof"), 0o700)
    expect Printout(undo_as_planned().stdout).held_as_private() == ["Photos/Roof/a.jpg"]
    expect files() == ["Oak/Photos/Roof/a.jpg"]
  })
}

test "a renamed folder returns with an owner that this user couldn't give it" with scenarios {
  with_buildings(
    reports_outline,
    ["Oak/Apt 4/Lease/a.pdf", "Oak/Pics/b.jpg", "Oak/Pics/Roof/c.jpg"],
    () => {
      for folder in folders() { set_access(folder, 0o777, user: 1, group: 1) }
      main_host().edit_disk(disk => disk.user = 2)
      before = snapshot()
      apply()
      expect undo_as_planned().exit_code == 0 and snapshot() == before
    },
  )
}

test "another's merged folder returns as this user's own, with its mode, group and files"
    with scenarios {
  mode = each(0o2775, 0o770)
  with_buildings(
    reports_outline,
    ["Oak/Photos/a.jpg", "Oak/Pics/b.jpg", "Oak/Pics/Roof/c.jpg"],
    () => {
      for folder in folders() { set_access(folder, mode, user: 1, group: 5) }
      main_host().edit_disk(disk => (disk.user, disk.group) = (2, 5))
      var expected = snapshot()
      expected.1["Oak/Pics"].user = 2
      apply()
      expect_undo(0, """
        Oak
          back    Photos/Roof/c.jpg -> Pics/Roof/c.jpg
          back    Photos/b.jpg -> Pics/b.jpg
        1 building: 2 files put back, 0 held, 0 gone, 0 answers forgotten
        """)
      expect snapshot() == expected
    },
  )
}

test "a merged folder doesn't return until the user can give it its group" with scenarios {
  with_buildings(reports_outline, ["Oak/Photos/a.jpg", "Oak/Pics/b.jpg"], () => {
    for folder in folders() { set_access(folder, 0o777, user: 1, group: 1) }
    main_host().edit_disk(disk => disk.user = 2)
    before = snapshot()
    apply()
    result = run_command("undo all")
    expect result.exit_code == 1 and result.stderr.starts_with("reshape: all/Oak/Pics: ")
    expect not folders().has("Oak/Pics")
    main_host().edit_disk(disk => disk.user = 0)
    expect undo_as_planned().exit_code == 0 and snapshot() == before
  })
}

test "whatever the permissions and the answers, two runs are undone exactly, or held" (seed: u64)
    with scenarios {
  set_time_limit(120s)
  var rng = random.new(seed)
  paths = crowded_buildings(edit rng).filter(path => not path.starts_with("Ash/"))
  with_buildings(example_outline, paths, () => {
    set_drawn_access(edit rng)

    // A run often takes a file into a private folder, and then it's held there.
    is_open = rng.chance(0.7)
    for path, had in permissions() {
      if is_open { set_access(path, had.mode | 1, had.user, had.group) }
    }

    var states: List<(Snapshot, Text)> = [(snapshot(), saved_answers())]
    for _ in 0..2 {
      apply(drawn_replies(edit rng, 5))
      states.push((snapshot(), saved_answers()))
    }

    states.dedup()
    for state in reverse states[..states.size - 1] {
      (places, modes) = (whereabouts(), permissions())
      result = undo_as_planned()
      (new_places, new_modes) = (whereabouts(), permissions())
      for path in paths {
        had = drawn_permissions.audiences(places[path], modes)
        expect drawn_permissions.is_as_private(
          had,
          drawn_permissions.audiences(new_places[path], new_modes),
        )
      }

      expect result.stderr == ""
      if not is_open and not Printout(result.stdout).held_as_private().is_empty() { return }
      expect result.exit_code == 0 and (snapshot(), saved_answers()) == state
    }

    expect_undo(0, "Nothing to undo")
  })
}
