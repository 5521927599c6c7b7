# Notes

## Open questions about the spec
None.

## Rules that must always hold
1. A frame that shows one of my pictures is that picture, pixel for pixel. Those are the first and
   last frames of a run on two pictures, and each held frame of a dance.
2. No cell is left whole if one of its test points is off by more than the error that I allowed.
3. The drawing never tears where a large cell meets smaller ones.
4. Every pixel of every frame is written once: none is missed, and none is painted over.
5. Wherever a frame folds over, I'm shown the place, and nothing else is marked.
6. A run never harms my pictures, my guides, my dance file or my other files, and never mixes its
   frames with another run's, even if its folders are renamed, replaced or linked elsewhere
   meanwhile.
7. Every frame number of a dance belongs to exactly one step, in order, and none is missing.
8. A move of N frames without easing or `back` has the same pixels as the in-between frames of a
   two-picture run of N+2 frames.
9. A move with `back` is the opposite direction's move played in reverse, pixel for pixel.
10. `--folds` changes only where the pictures of folds go, and not a byte of any picture or of the
    report. When it names another folder, no picture of folds is ever written to `--out`.
11. A guide's end that's the same in both pictures never moves, whatever the order of the lines.

## Other rules
These are the ones that neither SPEC.md nor README.md gives.

### Inputs
- A guide's coordinates run from -32768 to 32768, and it's at least a pixel long in both pictures,
  as it's written. One that's short by only rounding, about a hundred-billionth of a pixel, may
  pass. A file with no guides is refused. A guide with no name is called by its line number.
- Lines end in LF, CR LF or CR. A line with two guides on it is refused, so a name can't have an
  arrow right after a point.
- A dance file's words are in lower case, and its counts are plain digits. A file's name can't have
  a `#`. Control characters in a name aren't printed as they are.
- The dance file's own earliest mistake is reported first, and then the earliest step with a bad
  file. A dance of one frame is blamed on its one step.
- A dance's pictures are read again as they're needed, so a pose can't be a pipe or a device. If a
  picture is replaced during the run, the new one is used from then on, or the run fails with 3 if
  it's unreadable, is of another size, or needs an alpha channel that the frames don't have.
- `--plan` ignores `--out`, `--folds` and `--error`.

### Drawing
- A guide turns the shorter way round, unless it hangs from a joint that swings. Then it turns the
  way that bends the joint less. A guide whose ends are both placed already just joins them. An end
  that's the same in both pictures counts as placed before any guide, and doesn't swing.
- A source that's outside a picture gets the color of the nearest edge.
- The allowed error is a distance in the pictures' pixels, and applies to each picture.
- A fold is a place where the frame's warp mirrors either picture. It's marked even where the
  mirrored part is too faint to see, or is beyond the picture's edge. It's the drawn frame's, so its
  outline shifts with `--error`, and one that's shallower than that can be missed. A frame that
  shows one of my pictures never has any.
- All of a run's frames have an alpha channel if any of its pictures has a pixel that isn't opaque,
  and otherwise none has.
- Colors are blended as they're stored. Exactly halfway, a frame has the color profile of the
  picture that the guides start from. No frame keeps a gray picture's ICC profile, or a picture's
  print resolution.

### Folders
- The names that a run owns are those of frames and folds in `--out`, and only those of folds in a
  separate `--folds` folder, with any number. It removes just the plain files of those names, as
  README.md says. If anything else has one, the run is refused as bad input and removes nothing.
  That may be an input, a link, a folder, Frame-0001.png on a disk that ignores case, or the run's
  other folder, even before it's made.
- `--folds` names the `--out` folder if it leads there, by any spelling or link.
- If one folder can't be made, the other isn't cleared. A run that fails while writing leaves some
  of its own pictures.
- If a folder's name comes to lead elsewhere before the run has begun to clear it, as while it reads
  its inputs or waits for another run, the run fails with 3 and clears nothing. After that, it
  finishes in the original folder, or fails with 3 if that's been removed. A name that led nowhere
  at the start means the folder that's there when the run comes to make it.
- Clearing takes less time than drawing those pictures did, on any disk.
- The limit on open files outranks `STET_CORES`. A limit of 24 is enough only if the run inherits no
  more than a few files.
