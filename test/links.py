#!/usr/bin/env python3
"""Names the folders of the built program, $PROGRAM, by way of links.

The limits in package.stet refuse some of those, and only the built program enforces them.
"""
import os
import pathlib
import random

from harness import run, save, write

TOP = pathlib.Path.cwd().resolve()


def ending_in(folder, options):
    """Returns the exit code and the messages of a small run that's started in that folder."""
    inputs = [TOP / "dot.png", TOP / "dot.png", TOP / "still"]
    code, _, messages = run(*inputs, "-n", 2, *options, cwd=folder, timeout=60)
    return code, messages


def advice(path, target):
    reason = "it's reached by a link that's inside --out or --folds"
    return 3, f"inbetween: {path}: {reason}, so name the link's target instead: {target}\n"


def test_link_out_of_the_other_folder():
    here, far = TOP / "here", TOP / "far"
    for folder in [here, far]:
        folder.mkdir()
        (folder / "folds-0007.png").write_text("earlier")
    (here / "screen").symlink_to(far)

    for one, other in [("--out", "--folds"), ("--folds", "--out")]:
        ending = ending_in(here, [one, "screen", other, "."])
        assert ending == advice("screen", far), ending
    assert sorted(os.listdir(here)) == ["folds-0007.png", "screen"]
    assert os.listdir(far) == ["folds-0007.png"]

    assert ending_in(here, ["--out", far, "--folds", "."]) == (0, "")
    assert ending_in(here, ["--out", "screen"]) == (0, "")

    # A link with the name of a fold is in the way, wherever it leads.
    (here / "folds-0001.png").symlink_to(far)
    for one, other in [("--out", "--folds"), ("--folds", "--out")]:
        message = f"inbetween: folds-0001.png isn't a plain file, so {other} has to be another folder\n"
        assert ending_in(here, [one, "folds-0001.png", other, "."]) == (2, message)


def test_any_links():
    """A run either works, or changes nothing and gives the target to name. It has to work if no
    link is inside its folders, or if it's given their targets, or if one leads into the other and
    that one is named without a link."""
    rng = random.Random(1)
    for case in range(300):
        top = TOP / f"case-{case}"
        folders = [top / name for name in ["a", "a/b", "a/b/c", "d", "d/e"]]
        for folder in folders:
            folder.mkdir(parents=True)
            (folder / "folds-0007.png").write_text("earlier")

        # A link may lead to an earlier one, and is absolute or relative.
        links = []
        for number in range(3):
            link, target = rng.choice([top, *folders]) / f"link-{number}", rng.choice(folders + links)
            link.symlink_to(rng.choice([target, os.path.relpath(target, link.parent)]))
            links.append(link)

        here = rng.choice(folders)
        paths = [os.path.relpath(rng.choice(folders + links * 2), here) + rng.choice(["", "", "/.", "/new"])
                 for _ in range(rng.choice([1, 2, 2, 2]))]
        targets = [(here / path).resolve() for path in paths]

        def ending_for(names):
            return ending_in(here, [word for pair in zip(["--out", "--folds"], names) for word in pair])

        before = list(os.walk(top))
        ending = ending_for(paths)
        if ending == (0, ""):
            continue
        assert ending in map(advice, paths, targets), (case, paths, ending)
        assert list(os.walk(top)) == before, case
        assert any(link.is_relative_to(target) for link in links for target in targets), case
        for path, target in zip(paths, targets):
            assert "link" in path or not all(each.is_relative_to(target) for each in targets), case
        assert ending_for(targets) == (0, ""), case


save("dot.png", 1, [bytes(3)])
write("still", "0,0 1,0 -> 0,0 1,0")
test_link_out_of_the_other_folder()
test_any_links()
