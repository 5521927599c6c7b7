# Reviews

## 2027-01-09, of commit 7572519
One small bug was found. It loses nothing and draws nothing wrongly.

### What was tried
All with the release build, on a processor with AVX-512.
- 5,749 random pairs of pictures, of every PNG color type and depth up to 8 bits, some interlaced,
  from 1 to 8192 pixels a side. libpng wrote them and read the frames, and a separate C program
  worked out the morph. The ends were exact, and the report counted the magenta pixels correctly.
  With `--error 0`, colors and folds agreed too, as did the colors of an 8192x8192 frame.
- About 17,000 sets of guides at the default error, against the exact warp.
- 250 random dances with cuts, loops, easings and `back`, each with and without `--folds`. Long
  runs: 10,000 steps took 40 s, and six 4K frames with 2,000 guides took 7 s.
- The two folders inside each other, through links, with `.` and `..`, with odd and non-UTF-8 names,
  and holding the run's own inputs. Six runs at once that shared folders.
- Signals, `nohup`, a killed run and the one after it, a limit on file size, pipes as inputs,
  pictures cut short, a pose replaced or removed during a dance, and odd text in guides and dances.

### Bugs
1. **A guide that's exactly one pixel long can be refused as too short.**
   - Input: the example's pictures, and a guides file of the line
     `pin: 127.2,50 128.2,50 -> 130,50 140,50`.
   - Right answer: the frames, and exit 0. NOTES.md asks only that a guide is "at least a pixel
     long", and the same guide one pixel to the left (`126.2,50 127.2,50`) is accepted.
   - What it did: exit 2, with "line 1: a segment has to be at least one pixel long".

### For the owner to decide
Each of these was seen, and could be what you want.
1. **Should another program's frames be removed?** A picture of my own, saved as frame-0500.png in
   `--out`, was removed by a run of 2 frames, with no warning. README.md says so, but such names are
   common, and a mistyped `--out` or `--folds` can't be undone.
2. **Should a folder that's a link work inside the other folder?** With `screen` linked to a folder
   elsewhere, `--out screen` works, but `--out screen --folds .` fails with 3. So does
   `--out screen --folds screen/checks` if `checks` is such a link. The ticket lets either be inside
   the other. The message tells the user to edit package.stet. NOTES.md asks this too.
3. **Should a fold be marked where the frame shows nothing mirrored?** NOTES.md says that a fold is
   where the frame "shows either picture mirrored, however faintly", and that nothing else is
   marked. In both cases here, the guides do fold the warp. The pictures are 256x256.
   - The mirrored picture isn't in the frame at all. Take a pose, `move 23 ease-in` and a pose, with
     the guides `100,20 100,230 -> 160,20 160,230` and `150,20 150,230 -> 95,20 95,230`. Frame 1 is
     the same whether the second picture is black or white, yet 5,852 of its pixels are marked.
   - The mirrored part is beyond the picture's edge, so only the edge's color is shown. With
     `-n 3 -e 0` and the guides `200,20 200,230 -> -100,20 -100,230` and
     `250,20 250,230 -> -120,20 -120,230`, that's true of all 1,896 marked pixels.
4. **Is it all right that a small fold can go unreported?** On 256x256 pictures with `-n 3`, the
   guides `224,109 195,20 -> 235,102 199,33` and `225,127 189,192 -> 228,131 192,193` give "0 with
   folds", and 13 folded pixels with `--error 0`. That was the only clear case in the 17,000. In 55
   others, a frame got a picture of folds though the exact warp has none.
5. **Should a run warn of pictures that a viewer would show differently?** An Exif rotation is
   dropped, so the first frame of a rotated picture can appear on its side. And if the two pictures
   have different gammas or color profiles, the frames switch from one to the other halfway, with
   no conversion, so the colors can jump there. Neither gets a message.

## 2027-01-09, second review, of commit 92b8d10
Two bugs were found. The first mixes two runs' frames and can destroy pictures, with no warning. The
one-pixel guide above is still refused.

### What was tried
All with the release build, and mostly where the review above didn't look.
- The output folder renamed, removed or linked elsewhere during a run.
- 1,440 dances with a system call made to fail by strace: a full or read-only disk, access denied,
  read and sync errors, and no locks. None left a damaged picture. Also a slow disk, few open files,
  and a full or closed standard output. No real disk of those kinds was used.
- The code for processors without AVX-512, under valgrind. The example's dance and 298 random pairs,
  made to be hard to compress, gave the same bytes as with it. libpng read all the pairs' pictures,
  and their ends were exact. The dance was also the same with `STET_CORES` from 1 to 200.
- 600 sets of guides with known answers: no change, slides, turns of a jointed figure, and scaling.
- 24 unusual or slightly invalid PNG files, dance files in oddly named folders, and odd options.
- Large runs: 20,000 guides (10 frames in 10 s), a 4K pose held for 5,000 frames (7 s), and
  8192x8192 noise with alpha (4 frames in 2 s).

### Bugs
1. **If the output folder is replaced during a run, the run writes over what's in the new one, and
   reports success.**
   - Input: draw the posters by `python3 slow/posters.py P`. Start a run, and while it's going, put
     its folder aside and make another show:

         inbetween P/scan-1.png P/scan-2.png P/guides.txt -n 121 --out screen &
         sleep 1; mv screen old; inbetween --dance example/dance.txt --out screen; wait

   - Right answer: `screen` holds just the dance's 64 frames, and the first run either finishes in
     `old` or fails with 3. NOTES.md says that two runs' frames are never mixed (rule 6), and that
     a second run waits for the first if they share a folder.
   - What it did: in 7 tries of 10, both runs exited 0 with no warning, and `screen` held 120
     frames. Only 37 to 48 of them were the dance's, and the rest were the posters'. In the other 3
     tries, the first run failed with 3, and the dance was whole.
   - It needs no second run. Let `screen` be a link to a folder `a`, and let `b` hold a finished
     dance. A second into the same first run, do `ln -sfn b screen`. In all 5 tries, it wrote over
     18 to 28 of the frames in `b`, added its own after them, and exited 0. When its second picture
     was `b/frame-0100.png`, it wrote over that input too, which rule 6 also forbids.
2. **On a disk that's slow to sync, clearing an earlier run takes minutes, far longer than drawing
   it did.** This was seen with 10 ms added to each sync, to stand for a hard disk or a USB stick.
   - Input: the example's pictures and guides with `-n 10000 --out big`, and then with
     `-n 2 --out big`. Each ran under
     `strace -f --seccomp-bpf -o /dev/null -e trace=fsync -e inject=fsync:delay_exit=10000`.
   - Right answer: 2 frames within seconds. Drawing and saving all 19,998 pictures took only 30 s
     with the same delay.
   - What it did: the run of 2 frames took 3 minutes 41 seconds, and printed nothing until the end.
     After a run of 1,000 frames on small pictures, which took 3 s, it took 21 s. With no delay, on
     this machine's fast disk, the large case takes 4 s.

### For the owner to decide
Each of these was seen, and could be what you want. The first two are on 256x256 with `-n 3`.
1. **Should a fan that makes exactly half a turn stay in one piece?** With the ribs
   `128,128 228,98 -> 128,128 28,158` and `128,128 228,158 -> 128,128 28,98`, the two go opposite
   ways round, and 5,246 pixels are reported as folded. With both tips a pixel higher or lower in
   the second picture, nothing folds. NOTES.md says "the shorter way round", and doesn't settle a
   tie.
2. **Should a guide that's the same in both pictures stay still?** Take a planted foot,
   `leg: 60,100 128,200 -> 196,100 128,200`, and then `floor: 128,200 250,200 -> 128,200 250,200`.
   Halfway, the floor has sunk 21 pixels, because it's joined to the leg, which swings from the hip.
   It stays put if it starts a pixel away from the foot. README.md's advice, to list a limb from the
   body outward, leads to this.
3. **Should a PNG that other programs show be refused as damaged?** libpng reads a file with a bad
   checksum on a text note, or with a few spare bytes after its last row. Both exit 2 here. And of
   an animated PNG, only the first picture is used, with no message.
