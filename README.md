# In-Between Dance Poses

`inbetween` is a command that morphs one drawing into another, so that a poster's dancer can flow
from pose to pose on a screen. You give it two pictures and some *guides*, which are matching line
segments along arms, skirts and fans. It writes the frames between the pictures as PNG files. It
also shows you any *folds*, which are places where the guides make the image double back on itself.
It can play a whole dance of many poses too.

## Morph two pictures
From the project's folder, build the program and run it on the example:

    stet release -o out/inbetween
    out/inbetween example/first.png example/second.png example/guides.txt --out tmp/dance --frames 5

The second command prints this report:

    folds-0001.png: 9,455 pixels folded, most visibly at 219,564 near "left foot" and "hem, left"
    folds-0002.png: 7,240 pixels folded, most visibly at 289,558 near "right foot" and "hem, right"
    folds-0003.png: 15,777 pixels folded, most visibly at 292,554 near "right foot" and "hem, right"
    Wrote 5 frames, 3 with folds.

The frames are tmp/dance/frame-0000.png, frame-0001.png and so on, and they're evenly spaced in
time. The first and last are your two pictures, which have to be PNG files of one size.

A frame that folds also gets a folds-NNNN.png, which is washed out and has its folds in magenta.
Folds in blank background do no harm. Those by the example's feet leave ghosts of the hem, because
the hem sweeps past feet that hardly move.

**A run first removes an earlier run's pictures.** That means any plain file in `--out` that's named
frame-NNNN.png or folds-NNNN.png, whoever made it.

## Write the guides
Each line of a guides file is one guide. It has an optional name, a segment in the first picture,
and the same segment in the second. Points are X,Y in pixels from the top left, and `#` starts a
comment.

    upper arm: 280,204 336,166 -> 282,212 340,244
    forearm:   336,166 338,102 -> 340,244 398,226

A guide swings about its first point, so an arm doesn't shrink on the way. Ends that have the same
coordinates in both pictures stay joined, like the elbow here. List a limb from the body outward.
An exact half turn may go either way, so make it a little less in the direction that you want.

An end that's in the same place in both pictures, like a planted foot, stays there in every frame.
A guide with one such end swings about it, the shorter way round. If an earlier guide has already
placed its other end, it just joins the two.

## Play a dance
A dance holds poses and moves between them. This plays the example's:

    out/inbetween --dance example/dance.txt --out tmp/loop

Each line of a dance file is a step, and `#` starts a comment. Everything after the first colon is
a file's path, from the dance file's folder unless it's absolute. The counts have to add up to
between 2 and 10,000.

    pose 12: first.png
    move 23 ease: guides.txt
    pose 6: second.png
    move 23 ease back: guides.txt

- `pose N` shows its picture for N frames. The first step is a pose, and two in a row are a cut.
- `move N` puts N frames between the poses on either side, by that guides file. Frame k is at time
  t = k/(N+1). A move at the end leads to the first pose, which isn't written again.
- After a move's count may come one easing: `ease` (3t²−2t³), `ease-in` (t²) or `ease-out`
  (1−(1−t)²). It times the guides, the colors and which picture is nearer.
- `back`, before or after any easing, says that the guides were written for the opposite direction.
  The move is that direction's, played in reverse. `ease-in` still means that it starts slowly.

Frames are numbered straight through, and each fold's line ends with the guides file's name. Every
file is checked before any folder is changed, and a mistake is reported by its step's line. For the
dance above, `--plan` prints:

    0000-0011 pose first.png
    0012-0034 move guides.txt
    0035-0040 pose second.png
    0041-0063 move guides.txt
    64 frames, looping.

A screen that plays every picture in a folder would play the folds too. To keep them off it:

    out/inbetween --dance example/dance.txt --out tmp/screen --folds tmp/checks

## Options
| Option | What it does |
|-|-|
| `-o`, `--out FOLDER` | It names the folder for the frames. |
| `--folds FOLDER` | It names another folder for the folds-NNNN.png, which may be inside `--out` or around it. |
| `-n`, `--frames N` | It sets how many frames there are, counting the two pictures. That may be 2 to 10,000, and is 49 by default. |
| `-e`, `--error PIXELS` | It sets how far the drawing may be off at the points where it's tested (see "How it works"). That's 0.25 by default, and 0 is slow and exact. |
| `--dance FILE` | It plays a dance, in place of the two pictures, the guides and `--frames`. |
| `--plan` | With `--dance`, it lists each step's frames. It reads only the dance file, writes no files, and needs no `--out`. |

The exit code is 0 even if there are folds, 2 for bad input, and 3 if writing failed.

## Limits
**Pictures** may be up to 8192 pixels a side and 8 bits a channel, and may be transparent. A PNG
that's slightly invalid is refused, even if other programs show it. An Exif rotation is dropped, and
so are an animation's later pictures. Each frame has the color profile of the nearer picture, and
colors aren't converted, so if the two profiles differ, the frames switch halfway.

**Folders** are made if they're missing, but bad input makes and changes neither. A separate
`--folds` folder is cleared like `--out`, but only of plain files named folds-NNNN.png. Two runs
that share a folder take turns, whichever option names it.

**Links.** Either folder may be a link, but a link that's inside one of them can't lead out of it.
So if `screen` links elsewhere, `--out screen --folds .` fails with 3 and clears nothing, and so
does `--out . --folds screen`. Name the link's target instead, which the message gives.

**Stopping.** Ctrl-C, SIGTERM or SIGHUP ends a run once its unfinished files are removed, or after 5
seconds. So a run that's killed outright, or whose disk stalls for that long after the signal, can
leave hidden, unfinished files. The next run into that folder removes them.

**Open files.** Under a low `ulimit -n`, a run uses fewer cores and saves fewer frames at once. A
limit of 24 is enough.

NOTES.md has the finer rules.

## What's proved, and what's only tested
What's proved holds for any input, in a run that doesn't crash. Indexes and sums that aren't proved
safe are checked at run time. `stet prove --thorough` checks the proofs, and
`stet test --thorough --scripts` runs the tests.

The proofs stop short of the files themselves. So for every rule below, these jobs are only tested:
reading and understanding your files, compressing pixels and writing the right bytes to each file,
and printing the report or the plan. The tests read the pictures back, both by the program and by
zlib, and see that damaged pictures, guides and dance files don't crash it.

### The first and last frames
- **Proved:** A run on two pictures that succeeds has saved the first frame from the first picture
  and the last frame from the second, and no other frame under their names. The PNG writer is given
  each picture's size and every one of its pixels, unchanged (src/frames.stet, `png.encode`).
- **Only tested:** Every frame between them is saved.

### Dances
- **Proved:** Every frame number belongs to exactly one step, in order, and none is missing
  (`dance.one_step_each`). A dance that succeeds has played each step once, and no step saves a
  frame under another's number (src/show.stet). It has saved each of a pose's frames from the
  picture that was read for that step, in the same way as a first frame (`frames.save_held`).
- **Only tested:** A step finds the right file, and a move saves every one of its frames. A dance's
  frames, folds and report are those of its pictures and of runs on two of them, pixel for pixel,
  with every easing and with `back`. All its frames have an alpha channel, or none has. Forty 4K
  poses need less than one and a half times the memory of three (test/dance.py).

### A move's times
- **Proved:** They never reach either pose, and never stand still or turn round. Without an easing
  or `back`, frame k of N is at k/(N+1). With `back`, the times are exactly the opposite move's in
  reverse, where `ease-in` and `ease-out` change places (src/pace.stet). Drawing rounds these times,
  so a frame that's very near a pose can still look the same as it.
- **Only tested:** The easings follow their formulas, and a frame is drawn at its time from the
  right pictures and guides.

### How the guides move
- **Proved:** A guide's end that's the same in both pictures is placed there at every time, whatever
  the other guides and their order (`motion.pose_at`).
- **Only tested:** The other ends move as described above. Guides start and end where they were
  drawn, and stay joined. The drawing follows the guides, even a short one among long ones.

### The allowed error
- **Proved:** No cell of the grid is left whole if one of its five test points is off by more than
  the allowed error, in either picture (`Grid.rebuild`). The error is measured against the warp as
  the program works it out, in 32-bit floats (`Field.at`). This says nothing about the pixels
  between those points.
- **Only tested:** That warp follows your guides, cells are also checked along each guide, and they
  aren't split needlessly. The built program's 4K frame agrees with Beier and Neely's formulas at
  about 11,000 points (test/run.py).

### No gaps
- **Proved:** Each pixel is in exactly one cell. Wherever two cells touch, both take their shared
  edge from the same place in the pictures, apart from rounding, even if they're of different sizes
  (`seams.patches_meet`).
- **Only tested:** The pixels that are drawn in a cell follow its edges closely.

### Every pixel once
- **Proved:** In a frame between two poses, each pixel is written exactly once, and the rows are
  finished in order from the top (`Morph.draw`, src/strip.stet). Where a flat color carries on from
  the rows above, its pixels count as written, and are proved to have that color.
- **Only tested:** Each pixel has the right color, the rows reach the PNG writer, and the pictures
  of folds are drawn correctly. The warp, the sampling and whole frames agree with slow, plain
  versions. Frames and folds match one of them, src/model.tests, bit for bit, with up to 70 jointed
  guides, and so do the patches of a 4K frame with 63. A 4K frame is the same whether or not its
  core drew other frames first (test/run.py).

### Folds
- **Proved:** If any of a frame's pixels is marked as folded, the frame gets a folds-NNNN.png and is
  handed on for the report, and otherwise neither happens (`Job.save_frame`). The report has a line
  for each frame that reaches it, and one more (`report.lines`).
- **Only tested:** Every fold is marked, and nothing else is, as a slow, plain version confirms.
  Each such frame reaches the report, and its line gives the right count, place and guides.

### Where the folds go
- **Proved:** A frame is saved in `--out`. A picture of its folds is saved in the `--folds` folder,
  or in `--out` if that option is missing or is found to name the same folder (`Output.prepare`,
  `Job.save_frame`).
- **Only tested:** The two folders are compared correctly, so that no picture of folds reaches
  `--out` when they differ. With `--folds`, every picture and the report are the same, byte for
  byte, as without it.

### Other runs, and folders that move
- **Proved:** Pictures are saved only in the folders that the run opened and checked, whatever
  becomes of their names (`Output.prepare`, `Output.save`). Nothing is removed by way of a folder's
  name either.
- **Only tested:** A run stops if a name has come to lead elsewhere before it clears anything. Runs
  that share either folder take turns, and don't mix their frames. A folder that's refused because
  of a link is refused before anything is changed, with a target that works (test/links.py).

### Your files
- **Proved:** Clearing `--out` removes only what's named frame-NNNN.png or folds-NNNN.png, whoever
  made it, and the hidden, unfinished files of those names. Clearing a separate `--folds` folder
  removes only the folds' names. If an input, a link or a folder is found to have one of those
  names, nothing is removed. Apart from clearing, making and locking the folders, the program
  changes files only by saving whole ones. `--plan` changes none, and a dance changes none until its
  files have passed their check.
- **Only tested:** Such an input, link or folder is always found, and so is safe. So is a file whose
  name differs from a frame's only in case. A dance's check refuses bad files, and bad input makes
  and changes neither folder. Every earlier picture is removed.

### Slow disks, power cuts and signals
- **Proved:** A folder that anything is removed from is synced before any picture is saved.
- **Only tested:** A simulated power cut never leaves old pictures among new ones, and clearing is
  quicker than drawing on a simulated slow disk. A run that's stopped by Ctrl-C, SIGTERM or SIGHUP
  leaves only whole pictures, even in the middle of a very slow frame. A run finishes with as few as
  24 files allowed to be open, on 1 to 256 cores, and saves the same pictures (test/open_files.py).
  A slow disk doesn't make it open more than it may.

## How it works
Each guide says where the pixels near it come from (Beier and Neely's field morphing, in
src/field.stet). That's computed only at the corners and five test points of square cells, which
start at 32 pixels and are split as far as single pixels (src/grid.stet). A guide could hide between
those points, so cells are also tested at probes along each guide (src/probes.stet). Cells of
different sizes are stitched together (src/patches.stet), and stepped across (src/steps.stet) to
warp and blend (src/paint.stet). Between the points that are tested, nothing limits the error. In
the example it reaches 0.28 pixels when 0.25 is allowed.

Each core draws a frame of its own, 32 rows at a time, and compresses the rows as they come
(src/workers.stet, src/job.stet), so no whole frame is ever in memory. Parts whose sources are all
one color are filled and not sampled (src/flats.stet). The PNG writer knows only runs of a color and
grain (src/deflate.stet), so a pattern that repeats is stored less compactly than it could be.

A dance is played a step at a time (src/show.stet). Each step reads the one or two pictures that it
needs, and drops them when it's done.

`Output.prepare`, in src/output.stet, has the steps that make, lock, check and clear the folders, in
the order that keeps your files safe.

A module's own tests are beside it. Those in src/scenes/ run the whole command on a simulated
machine, with a file for each subject. The scripts in test/ run the built program, by way of
test/harness.py.

## Speed
`python3 slow/posters.py FOLDER` draws two 3840x2160 posters of three dancers, with 63 guides. On
four cores with AVX-512, 121 frames and their folds take:

| Posters | Time | Memory | Files |
|-|-|-|-|
| Flat colors on an opaque ground | 1.8 s | 140 MB | 170 MB |
| Flat colors on a transparent ground | 1.9 s | 155 MB | 180 MB |
| Scans with paper grain | 3.9 s | 150 MB | 2.1 GB |

Without AVX-512 they take up to a third longer. At 8192x8192, with the example's guides, 49 flat
frames take 4 s and 440 MB, and `--error 0` needs 3.7 GB.

A dance of forty flat posters, with 720 frames, takes 9 s and 135 MB, where three take 120 MB. With
scans, forty take 170 MB and three take 140 MB.
