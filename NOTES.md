# Notes

## Open questions about the spec
- The spec names no file formats. Pictures and frames are PNG, and the guides are a text file.
- It doesn't say how a line moves over time. Sliding both ends straight would shrink an arm that
  swings, so guides turn about their ends, as limbs do.
- It doesn't say what a fold should do to the run. Folds are highlighted in pictures of their own,
  so the frames stay fit to show, and the run still succeeds.
- It gives no sizes. Pictures stop at 8192 pixels a side, for the sake of F32's precision, and
  frames at 10,000, so that their names sort. A 16-bit PNG is refused, since 8-bit frames couldn't
  equal it.
- It doesn't say whose frame-0001.png is in the output folder. Any plain file with such a name is
  taken for an earlier run's and removed, even if another program made it. The other way is to
  refuse a folder with files that this program didn't mark as its own.
- It doesn't say whether a fold is the guides' or the drawn frame's. The drawn frame's are flagged,
  so their outlines shift with `--error`, and one that's shallower than that can be missed. The
  other way is to work out every pixel exactly, as `--error 0` does.
- "Equal exactly" is taken to mean the pixels. A gray picture's ICC profile, an Exif rotation and
  the print resolution aren't kept, so a viewer may show an end frame unlike its picture. The other
  way is to copy the two files as they are, which would then look unlike the frames beside them.

## Rules that must always hold
1. The first frame is my first picture and the last frame is my second, pixel for pixel.
2. No cell is left whole if one of its test points is off by more than the error that I allowed.
3. The drawing never tears where a large cell meets smaller ones.
4. Every pixel of every frame is written once: none is missed, and none is painted over.
5. Wherever a frame folds over, I'm shown the place, and nothing else is marked.
6. A run never harms my pictures, my guides or my other files, and never mixes its frames with an
   earlier run's.

## Other rules
- Time moves at a steady rate, with no easing, and colors are blended as they're stored.
- A guide turns the shorter way round, unless it hangs from a joint that swings. Then it turns the
  way that bends the joint less. A guide whose ends were both placed by earlier ones just joins
  them.
- A guide's coordinates run from -32768 to 32768, and it's at least a pixel long in both pictures.
  A file with no guides is refused. A guide with no name is called by its line number.
- Lines end in LF, CR LF or CR. A line with two guides on it is refused, so a name can't have an
  arrow right after a point.
- A source that's outside a picture gets the color of the nearest edge.
- The allowed error is a distance in the pictures' pixels, and applies to each picture.
- A fold is a place where the frame shows either picture mirrored, however faintly. The first and
  last frames never have any.
- Frames have an alpha channel only if a picture has a pixel that isn't opaque. Each has the color
  profile of the nearer picture, unless that's a profile for gray. Colors aren't converted.
- A run is refused as bad input if something of mine has the name of a frame or of its folds, with
  any number: an input, a link, a folder, or Frame-0001.png on a disk that ignores case.
- Bad input leaves the folder as it was. A run that fails while writing leaves some of its own
  frames. A second run into the same folder waits for the first.
- Ctrl-C, SIGTERM or SIGHUP ends a run once its unfinished files are removed, or after 5 seconds.
  If a run is killed first, the next one into that folder removes its unfinished files.
