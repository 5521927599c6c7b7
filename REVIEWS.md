# Reviews

## 2027-01-09, of commit 7572519
One small bug was found. It loses nothing and draws nothing wrongly.

### What was tried
All with the release build, on a processor with AVX-512.
- 5,749 random pairs of pictures, of every PNG color type and depth up to 8 bits, some interlaced,
  from 1 to 8192 pixels a side. libpng wrote them and read the frames, and a separate C program
  worked out the morph. The ends were exact, and the report counted the magenta pixels correctly.
  With `--error 0`, colors and folds agreed too, as did the colors of an 8192x8192 frame.
- About 17,000 sets of guides at the default error, against the exact warp.
- 250 random dances with cuts, loops, easings and `back`, each with and without `--folds`. Long
  runs: 10,000 steps took 40 s, and six 4K frames with 2,000 guides took 7 s.
- The two folders inside each other, through links, with `.` and `..`, with odd and non-UTF-8 names,
  and holding the run's own inputs. Six runs at once that shared folders.
- Signals, `nohup`, a killed run and the one after it, a limit on file size, pipes as inputs,
  pictures cut short, a pose replaced or removed during a dance, and odd text in guides and dances.

### Bugs
1. **A guide that's exactly one pixel long can be refused as too short.**
   - Input: the example's pictures, and a guides file of the line
     `pin: 127.2,50 128.2,50 -> 130,50 140,50`.
   - Right answer: the frames, and exit 0. NOTES.md asks only that a guide is "at least a pixel
     long", and the same guide one pixel to the left (`126.2,50 127.2,50`) is accepted.
   - What it did: exit 2, with "line 1: a segment has to be at least one pixel long".

### For the owner to decide
Each of these was seen, and could be what you want.
1. **Should another program's frames be removed?** A picture of my own, saved as frame-0500.png in
   `--out`, was removed by a run of 2 frames, with no warning. README.md says so, but such names are
   common, and a mistyped `--out` or `--folds` can't be undone.
2. **Should a folder that's a link work inside the other folder?** With `screen` linked to a folder
   elsewhere, `--out screen` works, but `--out screen --folds .` fails with 3. So does
   `--out screen --folds screen/checks` if `checks` is such a link. The ticket lets either be inside
   the other. The message tells the user to edit package.stet. NOTES.md asks this too.
3. **Should a fold be marked where the frame shows nothing mirrored?** NOTES.md says that a fold is
   where the frame "shows either picture mirrored, however faintly", and that nothing else is
   marked. In both cases here, the guides do fold the warp. The pictures are 256x256.
   - The mirrored picture isn't in the frame at all. Take a pose, `move 23 ease-in` and a pose, with
     the guides `100,20 100,230 -> 160,20 160,230` and `150,20 150,230 -> 95,20 95,230`. Frame 1 is
     the same whether the second picture is black or white, yet 5,852 of its pixels are marked.
   - The mirrored part is beyond the picture's edge, so only the edge's color is shown. With
     `-n 3 -e 0` and the guides `200,20 200,230 -> -100,20 -100,230` and
     `250,20 250,230 -> -120,20 -120,230`, that's true of all 1,896 marked pixels.
4. **Is it all right that a small fold can go unreported?** On 256x256 pictures with `-n 3`, the
   guides `224,109 195,20 -> 235,102 199,33` and `225,127 189,192 -> 228,131 192,193` give "0 with
   folds", and 13 folded pixels with `--error 0`. That was the only clear case in the 17,000. In 55
   others, a frame got a picture of folds though the exact warp has none.
5. **Should a run warn of pictures that a viewer would show differently?** An Exif rotation is
   dropped, so the first frame of a rotated picture can appear on its side. And if the two pictures
   have different gammas or color profiles, the frames switch from one to the other halfway, with
   no conversion, so the colors can jump there. Neither gets a message.
