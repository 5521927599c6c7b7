# Notes

## Open questions about the spec
- The spec names no file formats. Pictures and frames are PNG, and the guides are a text file.
- It doesn't say how a line moves over time. Sliding both ends straight would shrink an arm that
  swings, so guides turn about their ends, as limbs do.
- It doesn't say what a fold should do to the run. Folds are highlighted in pictures of their own,
  so the frames stay fit to show, and the run still succeeds.

## Rules that must always hold
1. The first frame is my first picture and the last frame is my second, pixel for pixel.
2. No cell is left whole if one of its test points is off by more than the error that I allowed.
3. The drawing never tears where a large cell meets smaller ones.
4. Every pixel of every frame is written once: none is missed, and none is painted over.
5. Wherever a frame folds over, I'm shown the place, and nothing else is marked.
6. A run never harms my pictures, my guides or my other files, and never mixes its frames with an
   earlier run's.
