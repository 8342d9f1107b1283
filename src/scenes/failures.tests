// What `apply` and `undo` leave if a step fails, they're cut short, or two run at once.
import file_details
import sim
import server/scenarios { check_concurrent, main_host, read_file, run_command, write_file }
import /src/testing/commands { apply, expect_undo, undo_as_planned }
import /src/testing/drawn_buildings { expect_every_file_is_home }
import /src/testing/fixtures { reports_outline, untidy_building }
import /src/testing/machine {
  by_hand, files, first_record, folders, saved_answers, set_access, snapshot, whereabouts,
  with_buildings,
}

test "a file in a section's way is reported, and the rest is done" with scenarios {
  with_buildings(reports_outline, ["Elm/Photos", "Oak/a.txt"], () => {
    result = run_command("apply outline all")
    expect result.exit_code == 1 and result.stderr.starts_with("reshape: all/Elm/Photos: ")
    expect folders().has("Elm/Maintenance") and folders().has("Oak/Photos")
  })
}

test "nothing is put into a folder whose own move has failed" with scenarios {
  paths: List<Text> = ["Oak/Financials", "Oak/Photos/Bills/b.pdf", "Oak/Pics/Bills/a.jpg"]
  with_buildings(reports_outline, paths, () => {
    result = run_command("apply outline all")
    expect result.exit_code == 1 and files() == paths
    expect result.stderr.contains("all/Oak/Pics: not moved, since Photos/Bills is still in the way")
  })
}

test "a folder's name can't add a line to the errors" with scenarios {
  with_buildings(
    reports_outline,
    ["Oak/Financials", "Oak/Photos/Bills\n/b.pdf", "Oak/Pics/Bills\n/a.jpg"],
    () => {
      errors = run_command("apply outline all").stderr
      expect errors.contains(" is still in the way")
      expect errors.lines().filter(line => not line.starts_with("reshape: ")) == []
    },
  )
}

test "a building that can't all be read is reported and left alone" with scenarios {
  with_buildings(reports_outline, ["Elm/Pics/a.jpg", "Elm/Private/b.pdf", "Oak/Pics/c.jpg"], () => {
    set_access("Elm/Private", 0)
    result = run_command("apply outline all")
    expect result.exit_code == 1 and result.stderr.starts_with("reshape: all/Elm/Private: ")
    expect read_file("all/Elm/Pics/a.jpg") is not none
    expect read_file("all/Oak/Photos/c.jpg") is not none
  })
}

test "a change that can't be recorded isn't made" with scenarios {
  with_buildings(reports_outline, untidy_building, () => {
    by_hand(all => file_details.set_metadata(all, mode: 0o555))
    before = folders()
    result = run_command("apply outline all", input: each("", "2\n"))
    expect result.exit_code == 1 and result.stderr.starts_with("reshape: {first_record}: ")
    expect files() == untidy_building and folders() == before
  })
}

const tidied_building: List<Text> = [
  "Oak/Financials/Invoices/a.pdf",
  "Oak/Financials/b.txt",
  "Oak/Maintenance/Reports/e.pdf",
  "Oak/Photos/d (2).jpg",
  "Oak/Photos/d.jpg",
  "Oak/Unit 4/Lease/c.pdf",
]

test "after a kill or a failing disk, every file is there once, and the next run finishes"
    with scenarios {
  set_time_limit(120s)
  with_buildings(reports_outline, untidy_building, () => {
    simulate(except: [:power_loss], () => { _ = run_command("apply outline all", input: "2\n") })
    expect_every_file_is_home(untidy_building)
    apply("2\n")
    expect whereabouts().values() == tidied_building
  })
}

// A disk with no journal can keep both names of a file that was being renamed, so this doesn't
// expect each file to be there just once.
test "a power cut during a run loses no file" with scenarios {
  set_time_limit(120s)
  with_buildings(reports_outline, untidy_building, () => {
    simulate(() => { _ = run_command("apply outline all", input: "2\n") })
    origins =
      files().filter(path => path.starts_with("Oak/")).filter_map(path => read_file("all/{path}"))
    expect Set.of(origins) == Set.of(untidy_building)
  })
}

test "two runs at once act as if one ran after the other" with scenarios {
  set_time_limit(120s)
  with_buildings(reports_outline, ["Oak/Pics/a.jpg", "Oak/Reports/b.pdf"], () => {
    check_concurrent(
      "apply outline all",
      each("apply outline all", "plan outline all"),
      busy: ["another run"],
      first_input: "1\n",
      second_input: "2\n",
    )
  })
}

// It has a merge, a split, a rename, an answer, and a path that two folders have in turn.
const tangled_building: List<Text> =
  untidy_building + ["Oak/Photos/Repairs/f.pdf", "Oak/Pics/Repairs/g.jpg"]

// Whatever this scene does with faults, an undo then leaves the building as it began. The scene is
// told which kinds to leave out.
fn expect_undo_mends(scene: fn([sim.FaultKind])) {
  has_power_cuts = each(false, true)
  with_buildings(reports_outline, tangled_building, () => {
    for index, folder in folders() { set_access(folder, 0o2771, user: index, group: 1) }
    by_hand(all => all.sync_tree())
    before = snapshot()
    scene(if has_power_cuts { [] } else { [:power_loss] })

    // The power may also fail between two commands, and then a plan is out of date.
    result = if has_power_cuts { run_command("undo all") } else { undo_as_planned() }
    expect result.stderr == "" and saved_answers() == ""

    // A power cut can leave a file under two names, and then one of them may be held.
    if has_power_cuts and snapshot().0.size > tangled_building.size {
      expect Set.of(snapshot().0.filter_map(file => file.1)) == Set.of(tangled_building)
      return
    }

    expect result.exit_code == 0 and result.stdout.count("  gone ") == 0 and snapshot() == before
    expect_undo(0, "Nothing to undo")
  })
}

test "a run that's cut short is undone as far as it got" with scenarios {
  set_time_limit(120s)
  expect_undo_mends(left_out => {
    simulate(except: left_out, () => { _ = run_command("apply outline all", input: "2\n") })
  })
}

test "a run that can neither finish a new section nor remove it is still undone" with scenarios {
  calls = ["chmod_in", "remove_folder_in"]
  faults = calls.map(call => "error(FileControl.{call}, 1, failed(other))").join(", ")
  expect_undo_mends(_ => {
    result = simulate(replay: faults, () => run_command("apply outline all", input: "2\n"))
    expect result.exit_code == 1 and result.stderr.contains("other moves were left out")
  })
}

test "undo skips a run that was cut short before its first change" with scenarios {
  set_time_limit(120s)
  with_buildings(reports_outline, ["Oak/Finances/a.pdf"], () => {
    apply()
    write_file("all/Oak/Financials/Bills/b.pdf", "")
    before = snapshot()
    simulate(except: [:power_loss], () => { _ = run_command("apply outline all") })
    if snapshot() != before {
      expect undo_as_planned().exit_code == 0 and snapshot() == before
    }

    expect undo_as_planned().exit_code == 0 and files().has("Oak/Finances/a.pdf")
    expect_undo(0, "Nothing to undo")
  })
}

test "an undo that's cut short is finished by the next" with scenarios {
  set_time_limit(120s)
  expect_undo_mends(left_out => {
    apply("2\n")
    simulate(except: left_out, () => { _ = run_command("undo all") })
  })
}

test "on a disk that ignores case, folders get their old spelling back" with scenarios {
  set_time_limit(120s)
  with_buildings(reports_outline, [], () => {
    main_host().edit_disk(disk => disk.ignores_case = true)
    for path in [
      "photos/Roof/a.jpg", "Pics/roof/a.jpg", "financials/b.txt", "financials/Bills/c.pdf",
    ] {
      write_file("all/Oak/{path}", path)
    }

    before = snapshot()
    apply()
    expect run_command("undo --plan all").stdout.contains(" 4 files to put back")
    simulate(except: [:power_loss], () => { _ = run_command("undo all") })
    expect undo_as_planned().exit_code == 0 and snapshot() == before
  })
}

test "a failure in an undo stops no other building or file, and the next undo tries again"
    with scenarios {
  paths: List<Text> = ["Elm/Bills/a.pdf", "Elm/Photos/b.jpg", "Elm/Pics/c.jpg", "Oak/Pics/d.jpg"]
  with_buildings(reports_outline, paths, () => {
    before = snapshot()
    apply()
    set_access("Elm/Photos", each(0o555, 0))
    result = run_command("undo all")
    expect result.exit_code == 1 and result.stderr.starts_with("reshape: all/Elm/Photos")
    expect result.stdout.ends_with(": 2 files put back, 0 held, 0 gone, 0 answers forgotten\n")
    set_access("Elm/Photos", 0o755)
    expect_undo(0, """
      Elm
        back    Photos/c.jpg -> Pics/c.jpg
      1 building: 1 file put back, 0 held, 0 gone, 0 answers forgotten
      """)
    expect snapshot() == before
  })
}

test "a damaged record doesn't stop a later run, or its undo" with scenarios {
  with_buildings(reports_outline, ["Oak/Pics/a.jpg", ".reshape-run-1"], () => {
    before = snapshot()
    apply()
    expect undo_as_planned().exit_code == 0 and snapshot() == before
    expect run_command("undo all").exit_code == 2
  })
}

test "an undo and another run at once act as if one ran after the other" with scenarios {
  set_time_limit(120s)
  with_buildings(reports_outline, ["Oak/Pics/a.jpg", "Oak/Reports/b.pdf"], () => {
    apply("1\n")
    other = each("undo all", "undo --plan all", "apply outline all")
    check_concurrent("undo all", other, busy: ["another run"])
  })
}
