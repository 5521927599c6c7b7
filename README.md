# In-Between Dance Poses

`inbetween` morphs one drawing into another. You give it two pictures and matching line segments
along arms, skirts and fans. It writes the frames between them, and shows where the guides make the
image fold over. It can also play a whole dance of many poses.

    stet release -o out/inbetween
    out/inbetween example/first.png example/second.png example/guides.txt --out tmp/dance --frames 5

That prints:

    folds-0001.png: 9,455 pixels folded, most visibly at 219,564 near "left foot" and "hem, left"
    folds-0002.png: 7,240 pixels folded, most visibly at 289,558 near "right foot" and "hem, right"
    folds-0003.png: 15,777 pixels folded, most visibly at 292,554 near "right foot" and "hem, right"
    Wrote 5 frames, 3 with folds.

Play frame-0000.png, frame-0001.png and so on. A frame that folds also gets a folds-NNNN.png, which
is washed out and has its folds in magenta. Folds in blank background do no harm. Those by the
example's feet leave ghosts of the hem, because the hem sweeps past feet that hardly move.

| Option | |
|-|-|
| `-o`, `--out FOLDER` | Where to write. Any plain file named frame-NNNN.png or folds-NNNN.png that's there is removed first, with any that a killed run left unfinished. |
| `--folds FOLDER` | Where to write the folds-NNNN.png instead, which may be inside `--out` or around it. It's made if it's missing. Any plain file named folds-NNNN.png that's there is removed first, with any that a killed run left unfinished. |
| `-n`, `--frames N` | How many frames, counting the two pictures: 2 to 10,000, and 49 by default. |
| `-e`, `--error PIXELS` | How far the grid may be off at a test point: 0.25 by default. 0 is slow and exact. |
| `--dance FILE` | Play a dance, in place of the two pictures, the guides and `--frames`. |
| `--plan` | With `--dance`, list each step's frames. It reads only the dance file, writes no files, and needs no `--out`. |

The pictures are PNG files of one size, up to 8192 pixels a side and 8 bits a channel. They may be
transparent. The exit code is 0 even if there are folds, 2 for bad input, and 3 if writing failed.

A PNG that's slightly invalid is refused, even if other programs show it. An Exif rotation is
dropped, and so are an animation's later pictures. If the two pictures have different color
profiles, the frames switch from one to the other halfway, and the colors aren't converted.

Either folder may be a link, but a link that's inside one of them can't lead out of it. So if
`screen` links elsewhere, `--out screen --folds .` fails with 3 and clears nothing, and so does
`--out . --folds screen`. Name the link's target instead, which the message gives.

## Guides
Each line has an optional name, a segment in the first picture, and the same segment in the second.
Points are X,Y in pixels from the top left, and `#` starts a comment.

    upper arm: 280,204 336,166 -> 282,212 340,244
    forearm:   336,166 338,102 -> 340,244 398,226

A guide swings about its first point, so an arm doesn't shrink on the way. Ends that have the same
coordinates in both pictures stay joined, like the elbow here. List a limb from the body outward.
An exact half turn may go either way, so make it a little less in the direction that you want.

An end that's in the same place in both pictures, like a planted foot, stays there in every frame.
A guide with one such end swings about it, the shorter way round. If an earlier guide has already
placed its other end, it just joins the two.

## Dances
    out/inbetween --dance example/dance.txt --out tmp/loop

Each line of a dance file is a step, and `#` starts a comment. All after the first colon names a
file, from the dance file's folder unless it's absolute. The counts total 2 to 10,000.

    pose 12: first.png
    move 23 ease: guides.txt
    pose 6: second.png
    move 23 ease back: guides.txt

- `pose N` shows its picture for N frames. The first step is a pose, and two in a row are a cut.
- `move N` puts N frames between the poses on either side, by that guides file. Frame k is at time
  t = k/(N+1). A move at the end leads to the first pose, which isn't written again.
- After a move's count may come one easing: `ease` (3t²−2t³), `ease-in` (t²) or `ease-out`
  (1−(1−t)²). It times the guides, the colors and which picture is nearer.
- `back`, before or after any easing, says that the guides were written for the opposite direction.
  The move is that direction's, played in reverse. `ease-in` still means that it starts slowly.

Frames are numbered straight through, and each fold's line ends with the guides file's name. Every
file is checked before any folder is changed, and a mistake is reported by its step's line. For the
dance above, `--plan` prints:

    0000-0011 pose first.png
    0012-0034 move guides.txt
    0035-0040 pose second.png
    0041-0063 move guides.txt
    64 frames, looping.

A screen that plays every picture in a folder would play the folds too. To keep them off it:

    out/inbetween --dance example/dance.txt --out tmp/screen --folds tmp/checks

## How it works
Each guide says where the pixels near it come from (Beier and Neely's field morphing, in
src/field.stet). That's computed only at the corners and five test points of square cells, which
start at 32 pixels and are split as far as single pixels (src/grid.stet). A guide could hide between
those points, so cells are also tested at probes along each guide (src/probes.stet). Cells of
different sizes are stitched together (src/patches.stet), and stepped across (src/steps.stet) to
warp and blend (src/paint.stet). Between the points that are tested, nothing limits the error. In
the example it reaches 0.28 pixels when 0.25 is allowed.

Each core draws a frame of its own, 32 rows at a time, and compresses the rows as they come
(src/frames.stet), so no whole frame is ever in memory. Parts whose sources are all one color are
filled and not sampled (src/flats.stet). The PNG writer knows only runs of a color and grain
(src/deflate.stet), so a pattern that repeats is stored less compactly than it could be.

Under a low `ulimit -n`, fewer frames are drawn at once (src/open_files.stet).

A dance is played a step at a time (src/show.stet). Each step reads the one or two pictures that it
needs, and drops them when it's done.

## Speed
`python3 slow/posters.py FOLDER` draws two 3840x2160 posters of three dancers, with 63 guides. On
four cores with AVX-512, 121 frames and their folds take:

| Posters | Time | Memory | Files |
|-|-|-|-|
| Flat colors on an opaque ground | 1.8 s | 140 MB | 170 MB |
| Flat colors on a transparent ground | 1.9 s | 155 MB | 180 MB |
| Scans with paper grain | 3.9 s | 150 MB | 2.1 GB |

Without AVX-512 they take up to a third longer. At 8192x8192, with the example's guides, 49 flat
frames take 4 s and 440 MB, and `--error 0` needs 3.7 GB.

A dance of forty flat posters, with 720 frames, takes 9 s and 135 MB, where three take 120 MB. With
scans, forty take 170 MB and three take 140 MB.

## What's proved
Each of these holds for any input, in a run that doesn't crash. Indexes and sums that aren't proved
safe are checked at run time.

The proofs stop short of the files themselves. So for every rule here, these jobs are only tested:
reading and understanding your files, compressing pixels and writing the right bytes to each file,
and printing the report or the plan.

**The first and last frames.** A run on two pictures that succeeds has saved the first frame from
the first picture and the last frame from the second, and no other frame under their names. The PNG
writer is given each picture's size and every one of its pixels, unchanged (src/frames.stet,
`png.encode`). That every frame between them is saved is only tested.

**A dance's numbers.** Every frame number belongs to exactly one step, in order, and none is missing
(`dance.one_step_each`). A dance that succeeds has played each step once, and no step saves a frame
under another's number (src/show.stet). That a move saves every one of its frames is only tested.

**Held frames.** A dance that succeeds has saved each of a pose's frames from the picture that was
read for that step, in the same way as a first frame (`frames.save_held`). Finding the step's file
is only tested.

**A move's times.** They never reach either pose, and never stand still or turn round. Without an
easing or `back`, frame k of N is at k/(N+1). With `back`, the times are exactly the opposite move's
in reverse, where `ease-in` and `ease-out` change places (src/pace.stet). Drawing rounds these
times, so a frame that's very near a pose can still look the same as it. The easings' formulas, and
that a frame is drawn at its time from the right pictures and guides, are only tested.

**Still ends.** A guide's end that's the same in both pictures is placed there at every time,
whatever the other guides and their order (`motion.pose_at`). How the other ends move, and that the
drawing follows the guides, are only tested.

**Splitting.** No cell is left whole if one of its five test points is off by more than the allowed
error, in either picture (`Grid.rebuild`). Nothing is proved about the pixels between those points.
The error is measured against the warp as the program works it out, in 32-bit floats (`Field.at`).
That this warp follows your guides, that cells are also checked along each guide, and that they
aren't split needlessly, are only tested.

**No gaps.** Each pixel is in exactly one cell. Wherever two cells touch, both take their shared
edge from the same place in the pictures, apart from rounding, even if they're of different sizes
(`seams.patches_meet`). That the pixels drawn in a cell follow its edges closely is only tested.

**Every pixel once.** In a frame between two poses, each pixel is written exactly once, and the rows
are finished in order from the top (`Morph.draw`, src/strip.stet). Where a flat color carries on
from the rows above, its pixels count as written, and are proved to have that color. That each
pixel's color is the right one, handing the rows to the PNG writer, and drawing the pictures of
folds are only tested.

**Folds.** A frame gets a folds-NNNN.png and a line for the report if any of its pixels is marked as
folded, and otherwise gets neither (`Job.save_frame`). Finding the folds is only tested, so it isn't
proved that every fold is marked, or that nothing else is. The count, the place and the guides that
the line gives are only tested too.

**Where the folds go.** A frame is saved in `--out`. A picture of its folds is saved in the
`--folds` folder, or in `--out` if that option is missing or is found to name the same folder
(`Output.prepare`, `Job.save_frame`). Comparing the two folders is only tested, and so it isn't
proved that no picture of folds reaches `--out`.

**A folder that's renamed or relinked.** Pictures are saved only in the folders that the run opened
and checked, whatever becomes of their names (`Output.prepare`, `Output.save`). Nothing is removed
by way of a folder's name either. That a run stops if a name has come to lead elsewhere before it
clears anything is only tested.

**Your files.** Clearing `--out` removes only what's named frame-NNNN.png or folds-NNNN.png, whoever
made it, and the hidden, unfinished files of those names. Clearing a separate `--folds` folder
removes only the folds' names. Apart from that, and making and locking the folders, the program
changes files only by saving whole ones. `--plan` changes none, and a dance changes none until its
files have passed their check. A folder that anything is removed from is synced before any picture
is saved. If an input, a link or a folder is found to have one of those names, nothing is removed.
Finding them is only tested, so it isn't proved that an input with such a name is safe. What a
dance's check refuses, and that every earlier picture is removed, are only tested too.

## What's only tested
- The warp, the sampling, whole frames and the folded pixels agree with slow, plain versions. Frames
  and folds match one of them, src/model.tests, bit for bit, with up to 70 jointed guides. So do the
  patches of a 4K frame with 63.
- The built program's 4K frame agrees with the paper's formulas at about 11,000 points, and is the
  same whether or not its core drew other frames first (test/run.py).
- A dance's frames, folds and report are those of its pictures and of runs on two of them, pixel
  for pixel, with every easing and with `back`. All its frames have an alpha channel, or none has.
- With `--folds`, every picture and the report are the same, byte for byte, as without it. Bad input
  makes and changes neither folder. Runs that share either folder take turns.
- Forty 4K poses need less than one and a half times the memory of three (test/dance.py).
- What the PNG writer writes is read back the same, by the program and by zlib.
- Guides start and end where they were drawn, and stay joined. The drawn warp follows a short guide
  among long ones.
- A run won't remove or write over one of its own inputs, a link, a folder, or a file whose name
  differs from a frame's only in case. Two runs at once don't mix their frames.
- Clearing is quicker than drawing on a simulated slow disk, and a simulated power cut never leaves
  old pictures among new ones.
- A folder that's refused because of a link is refused before anything is changed, with a target
  that works (test/links.py).
- A run finishes with as few as 24 files allowed to be open, on 1 to 256 cores, and saves the same
  pictures (test/open_files.py). A slow disk doesn't make it open more than it may.
- A run that's stopped by Ctrl-C, SIGTERM or SIGHUP leaves only whole pictures, even in the middle
  of a very slow frame. One that's killed outright, or whose disk stalls for 5 seconds after the
  signal, can leave hidden, unfinished files. The next run into that folder removes them.
- Damaged pictures, guides and dance files don't crash it.
