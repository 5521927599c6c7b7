# In-Between Dance Poses

`inbetween` morphs one drawing into another. You give it two pictures and matching line segments
along arms, skirts and fans. It writes the frames between them, and shows where the guides make the
image fold over.

    stet release -o out/inbetween
    out/inbetween example/first.png example/second.png example/guides.txt --out tmp/dance --frames 5

That prints:

    folds-0001.png: 9,455 pixels folded, most visibly at 219,564 near "left foot" and "hem, left"
    folds-0002.png: 7,240 pixels folded, most visibly at 289,558 near "right foot" and "hem, right"
    folds-0003.png: 15,777 pixels folded, most visibly at 292,554 near "right foot" and "hem, right"
    Wrote 5 frames, 3 with folds.

Play frame-0000.png, frame-0001.png and so on. A frame that folds also gets a folds-NNNN.png, which
is washed out and has its folds in magenta. Folds in blank background do no harm. Those by the
example's feet leave ghosts of the hem, because the hem sweeps past feet that hardly move.

| Option | |
|-|-|
| `-o`, `--out FOLDER` | Where to write. Any frame-NNNN.png or folds-NNNN.png that's there is removed first. |
| `-n`, `--frames N` | How many frames, counting the two pictures: 2 to 10,000, and 49 by default. |
| `-e`, `--error PIXELS` | How far the grid may be off at a test point: 0.25 by default. 0 is slow and exact. |

The pictures are PNG files of one size, up to 8192 pixels a side and 8 bits a channel. They may be
transparent. The exit code is 0 even if there are folds, 2 for bad input, and 3 if writing failed.

## Guides
Each line has an optional name, a segment in the first picture, and the same segment in the second.
Points are X,Y in pixels from the top left, and `#` starts a comment.

    upper arm: 280,204 336,166 -> 282,212 340,244
    forearm:   336,166 338,102 -> 340,244 398,226

A guide swings about its first point, so an arm doesn't shrink on the way. Ends that have the same
coordinates in both pictures stay joined, like the elbow here. List a limb from the body outward.

## How it works
Each guide says where the pixels near it come from (Beier and Neely's field morphing, in
src/field.stet). That's computed only at the corners and five test points of square cells, which
start at 32 pixels and are split as far as single pixels (src/grid.stet). Cells of different sizes
are stitched together (src/patches.stet), and stepped across to warp and blend (src/paint.stet).
Between test points the error can be a little over the allowed one.

On four cores, with the example's 21 guides, 49 frames take 0.3 s and 150 MB at 1920x1080, or 2 s
with `--error 0`. At 8192x8192 they take 14 s and 2.3 GB, and `--error 0` needs 5 GB.

## What's proved
- The first and last frames equal the two pictures, as they are in memory. Reading and writing the
  PNG files is only tested.
- However the grid is split, each pixel of a 32 by 32 tile is in exactly one patch, and no patch
  reaches outside its tile. That the tiles cover the frame, and that stepping visits each pixel of a
  patch once, is only tested.
- Clearing the folder removes only files named frame-NNNN.png or folds-NNNN.png. Apart from that,
  and making and locking the folder, the program changes files only by saving whole ones. The names
  that it saves under are only tested.

## What's only tested
- No cell is left whole if a test point strays, and patches agree all along their edges.
- The warp, the sampling, whole frames and the folded pixels agree with slow, plain versions.
- Guides start and end where they were drawn, and stay joined.
- A run won't remove one of its own inputs, and two runs at once don't mix their frames.
- Damaged pictures and guides don't crash it. Indexes and sums that aren't proved safe are checked
  at run time.
