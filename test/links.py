#!/usr/bin/env python3
"""Names the folders of the built program, $PROGRAM, by way of links.

The limits in package.stet refuse some of those, and only the built program enforces them.
"""
import os
import pathlib
import subprocess

from run import save

TOP = pathlib.Path.cwd().resolve()


def morph_into(folder, options):
    inputs = [TOP / "dot.png", TOP / "dot.png", TOP / "still"]
    command = [os.environ["PROGRAM"], *inputs, "-n", "2", *options]
    run = subprocess.run(command, cwd=folder, capture_output=True, text=True, timeout=60)
    return run.returncode, run.stderr


def advice(path, target):
    reason = "it's reached by a link that's inside --out or --folds"
    return 3, f"inbetween: {path}: {reason}, so name the link's target instead: {target}\n"


def test_link_out_of_the_other_folder():
    here, far = TOP / "here", TOP / "far"
    for folder in [here, far]:
        folder.mkdir()
        (folder / "folds-0007.png").write_text("earlier")
    (here / "screen").symlink_to(far)

    for one, other in [("--out", "--folds"), ("--folds", "--out")]:
        ending = morph_into(here, [one, "screen", other, "."])
        assert ending == advice("screen", far), ending
    assert sorted(os.listdir(here)) == ["folds-0007.png", "screen"]
    assert os.listdir(far) == ["folds-0007.png"]

    assert morph_into(here, ["--out", far, "--folds", "."]) == (0, "")
    assert morph_into(here, ["--out", "screen"]) == (0, "")


save("dot.png", 1, [bytes(3)])
pathlib.Path("still").write_text("0,0 1,0 -> 0,0 1,0")
test_link_out_of_the_other_folder()
