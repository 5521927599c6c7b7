// What --plan prints, and that it changes nothing.
import server/scenarios { CommandResult, run_command, write_file }
import ./machine { everything, lobby, names_in, plan_of, refusal, with_tool }

test "a plan lists each step's frames, from the dance file alone" with scenarios {
  with_tool(() => {
    expect plan_of(lobby) == CommandResult {
      stdout: """
        0000-0011 pose fan down.png
        0012-0034 move raise.txt
        0035-0040 pose fan up.png
        0041-0063 move raise.txt
        64 frames, looping.

        """,
    }

    finale = "# The finale\r\n\r\npose 1: title.png\r\n  pose 3 :  act 2: turn.png  # a cut\r\n"
      + "move 1 back ease-in: guides/turn.txt\rpose 2:../bow.png"
    expect plan_of(finale) == CommandResult {
      stdout: """
        0000-0000 pose title.png
        0001-0003 pose act 2: turn.png
        0004-0004 move guides/turn.txt
        0005-0006 pose ../bow.png
        7 frames.

        """,
    }

    expect plan_of("pose 1: a.png\nmove 9999 ease-out: sway.txt\n") == CommandResult {
      stdout: "0000-0000 pose a.png\n0001-9999 move sway.txt\n10000 frames, looping.\n",
    }

    expect plan_of("pose 2: \u{1b}[2J").stdout == "0000-0001 pose \u{fffd}[2J\n2 frames.\n"
  })
}

test "a dance file may have a byte-order mark, tabs, a cut and counts that start with 0"
    with scenarios {
  with_tool(() => {
    write_file(
      "d.txt",
      "\u{feff}pose 007: a.png\nmove\t2 back: g.txt\npose 1: b.png\npose 1: c.png\nmove 1 ease: h.txt",
    )
    expect run_command("--dance d.txt --plan --error 3") == CommandResult {
      stdout: """
        0000-0006 pose a.png
        0007-0008 move g.txt
        0009-0009 pose b.png
        0010-0010 pose c.png
        0011-0011 move h.txt
        12 frames, looping.

        """,
    }
  })
}

test "a plan leaves the folder alone" with scenarios {
  with_tool(() => {
    write_file("lobby.txt", lobby)
    write_file("out/frame-0007.png", "earlier")
    expect run_command("--dance lobby.txt --plan -o out -e 1").exit_code == 0
    expect names_in("out") == ["frame-0007.png"]
  })
}

test "a plan ignores --folds" with scenarios {
  with_tool(() => {
    write_file(
      "lobby.txt",
      "pose 4: a.png\nmove 6 ease: g.txt\npose 2: b.png\nmove 6 ease back: g.txt\n",
    )
    before = everything()
    expect run_command("--dance lobby.txt --plan --out screen --folds checks") == CommandResult {
      stdout: """
        0000-0003 pose a.png
        0004-0009 move g.txt
        0010-0011 pose b.png
        0012-0017 move g.txt
        18 frames, looping.

        """,
    }

    expect everything() == before
    expect run_command("--dance checks --plan") == refusal("checks: no such file or folder")
  })
}
