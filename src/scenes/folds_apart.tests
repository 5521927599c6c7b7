// Where the pictures of folds go, with --folds.
import server/scenarios { main_host, run_command, write_file }
import ./machine { files_in, names_in, refusal, round_trip, with_tool }

test "--folds changes only where the pictures of folds go" with scenarios {
  (inputs, fold_count) =
    each(("a.png b.png cross -n 4", 2), ("a.png b.png slide -n 3", 0), ("--dance show/d.txt", 4))
  (out, checks) = each(
    ("screen", "checks"),
    ("screen", "work/new/checks"),
    ("screen", "screen/checks"),
    ("checks/screen", "checks"),
  )

  with_tool(() => {
    write_file("show/d.txt", round_trip.replace(": ", ": ../"))
    without = run_command("{inputs} -o whole")
    expect without.exit_code == 0 and run_command("{inputs} -o {out} --folds {checks}") == without
    expect names_in("whole").count(name => name.starts_with("folds-")) == fold_count
    for (folder, prefix) in [(out, "frame-"), (checks, "folds-")] {
      var found = files_in(folder), expected = files_in("whole")

      // The other folder may be inside this one.
      found.retain((name, _) => not name.contains("/"))
      expected.retain((name, _) => name.starts_with(prefix))
      expect found == expected
    }

    expect main_host().edit_disk(disk => disk.is_folder(checks))
  })
}

test "naming --out itself is the same as leaving --folds out" with scenarios {
  spelling = each("out", "./out/", "out/.", "out/../out", "/here/out", "OUT")
  with_tool(() => {
    main_host().edit_disk(disk => { disk.ignores_case = true })
    without = run_command("a.png b.png cross -o whole -n 4")

    // The folder is missing the first time.
    for _ in 0..2 {
      expect run_command("a.png b.png cross -o out -n 4 --folds {spelling}") == without
      expect files_in("out") == files_in("whole")
      write_file("out/frame-0007.png", "earlier")
    }

    expect run_command("a.png b.png cross -o out -n 4 --folds {spelling}").exit_code == 0
    expect run_command("a.png out/folds-0001.png slide -o out --folds {spelling}")
      == refusal("folds-0001.png is an input, so --out has to be another folder")
  })
}

test "a folder's name may end in a dot" with scenarios {
  with_tool(() => {
    for _ in 0..2 {
      expect run_command("a.png b.png cross -o out/. -n 4 --folds checks/.").exit_code == 0
      expect files_in("out").size == 4 and files_in("checks").size == 2
    }
  })
}
