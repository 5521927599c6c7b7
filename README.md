# In-Between Dance Poses

`inbetween` morphs one drawing into another. You give it two pictures and matching line segments
along arms, skirts and fans. It writes the frames between them, and shows where the guides make the
image fold over.

    stet release -o out/inbetween
    out/inbetween example/first.png example/second.png example/guides.txt --out tmp/dance --frames 5

That prints:

    folds-0001.png: 9,455 pixels folded, most visibly at 219,564 near "left foot" and "hem, left"
    folds-0002.png: 7,240 pixels folded, most visibly at 289,558 near "right foot" and "hem, right"
    folds-0003.png: 15,777 pixels folded, most visibly at 292,554 near "right foot" and "hem, right"
    Wrote 5 frames, 3 with folds.

Play frame-0000.png, frame-0001.png and so on. A frame that folds also gets a folds-NNNN.png, which
is washed out and has its folds in magenta. Folds in blank background do no harm. Those by the
example's feet leave ghosts of the hem, because the hem sweeps past feet that hardly move.

| Option | |
|-|-|
| `-o`, `--out FOLDER` | Where to write. Any frame-NNNN.png or folds-NNNN.png that's there is removed first, with any that a killed run left unfinished. |
| `-n`, `--frames N` | How many frames, counting the two pictures: 2 to 10,000, and 49 by default. |
| `-e`, `--error PIXELS` | How far the grid may be off at a test point: 0.25 by default. 0 is slow and exact. |

The pictures are PNG files of one size, up to 8192 pixels a side and 8 bits a channel. They may be
transparent. The exit code is 0 even if there are folds, 2 for bad input, and 3 if writing failed.

## Guides
Each line has an optional name, a segment in the first picture, and the same segment in the second.
Points are X,Y in pixels from the top left, and `#` starts a comment.

    upper arm: 280,204 336,166 -> 282,212 340,244
    forearm:   336,166 338,102 -> 340,244 398,226

A guide swings about its first point, so an arm doesn't shrink on the way. Ends that have the same
coordinates in both pictures stay joined, like the elbow here. List a limb from the body outward.

## How it works
Each guide says where the pixels near it come from (Beier and Neely's field morphing, in
src/field.stet). That's computed only at the corners and five test points of square cells, which
start at 32 pixels and are split as far as single pixels (src/grid.stet). Cells of different sizes
are stitched together (src/patches.stet), and stepped across to warp and blend (src/paint.stet).
Between test points the error can be a little over the allowed one.

Each core draws a frame of its own, 32 rows at a time, and compresses the rows as they come
(src/frames.stet), so no whole frame is ever in memory. Parts whose sources are all one color are
filled and not sampled (src/flats.stet). The PNG writer knows only runs of a color and grain
(src/deflate.stet), so a pattern that repeats is stored less compactly than it could be.

## Speed
`python3 slow/posters.py FOLDER` draws two 3840x2160 posters of three dancers, with 63 guides. On
four cores with AVX-512, 121 frames and their folds take:

| Posters | Time | Memory | Files |
|-|-|-|-|
| Flat colors on an opaque ground | 1.8 s | 140 MB | 170 MB |
| Flat colors on a transparent ground | 1.9 s | 155 MB | 180 MB |
| Scans with paper grain | 3.9 s | 150 MB | 2.1 GB |

Without AVX-512 they take up to a third longer. At 8192x8192, with the example's guides, 49 flat
frames take 4 s and 440 MB, and `--error 0` needs 3.7 GB.

## What's proved
- The step that saves the end frames passes on the first picture for frame 0, and the second for the
  last frame, with no drawing in between. That it's run for both, that no other frame takes their
  names, and reading and writing the PNG files, are only tested.
- However the grid is split, each pixel of a 32 by 32 tile is in exactly one patch, and no patch
  reaches outside its tile. That the tiles cover the frame, and that stepping visits each pixel of a
  patch once, is only tested.
- Clearing the folder removes only files named frame-NNNN.png or folds-NNNN.png. Apart from that,
  and making and locking the folder, the program changes files only by saving whole ones. The names
  that it saves under are only tested.

## What's only tested
- No cell is left whole if a test point strays, and patches agree all along their edges.
- The warp, the sampling, whole frames and the folded pixels agree with slow, plain versions. Frames
  and folds match one of them, src/model.tests, bit for bit.
- What the PNG writer writes is read back the same, by the program and by zlib.
- Guides start and end where they were drawn, and stay joined.
- A run won't remove one of its own inputs, and two runs at once don't mix their frames.
- A run that's stopped by a signal leaves only whole pictures.
- Damaged pictures and guides don't crash it. Indexes and sums that aren't proved safe are checked
  at run time.
