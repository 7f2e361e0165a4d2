# Notes

## Open questions
- **What is a sharp corner?** The spec doesn't say. Here it's a point where the visible border turns by more than 8 degrees. Curves are followed in chords that stray up to 2 degrees from them, so a turn of 4 to 12 degrees at the end of a curve may count or not.
- **What if four edges meet at a point,** as in a bow tie? Three sets of channels can't keep four edges apart. Each wedge of the shape counts as a corner, and its two edges differ. Edges of different wedges may match.
- **What is the error that a tolerance limits?** Here it's the worst one and not an average, since a lost corner has almost no area: how far a wrong pixel is from the nearest pixel that's of its kind in the other picture, as a fraction of the shape's longer side.

## What must always hold
1. Edges that meet at a sharp corner never get the same set of channels.
2. Every stored texel's median agrees with whether its center is inside the shape.
3. A size whose measured error exceeds the tolerance is never recommended.
4. The recommended size is the smallest tried one that meets the tolerance, and there is one whenever any does.
5. A symbol looks the same however its outlines were drawn: in either direction, in any order, or overlapping. No seam shows inside it.
6. Drawing leaves the picture alone beyond the symbol and its outline and glow.
