# Notes

## What must always hold
README.md gives the limits of these rules.

1. Edges that meet at a sharp corner never get the same set of channels.
2. Every stored texel's median agrees with whether its center is inside the shape, even when that center is on the border, or in a tiny flaw.
3. The recommended size is the smallest tried one that meets the tolerance, and there is one whenever any does. A size is never recommended if any symbol's measured error exceeds the tolerance, or if the tolerance is finite and the checker saw any symbol as blank.
4. At the default enlargement, the checker sees every straight gap or stroke that's wider than a thousandth of the shape and longer than a hundredth, at any place and slope. Where a field has lost one, it counts wrong pixels there. In an atlas, those are fractions of the span.
5. Outlines may run either way, overlap or touch. Those that share a line, a curve or an arc give the symbol of the single outline of what they fill, under either fill rule, wherever each starts or is divided. A stretch that they bury or cancel has no seam, ghost, loop, corner, outline or glow, and doesn't count in the shape's size.
6. A gap or a stroke that's wider than a thousandth of the shape's longer side stays, and sharp tips stay sharp.
7. A lone corner is drawn in its place. Any corner is as sharp on round coordinates as on others nearby, whether it points in or out, has straight or curved sides, or has an outline.
8. A tiny flaw never costs a corner its sharpness, and a real bevel stays a bevel. In every other rule, such a corner counts as the plain one.
9. Away from its border, a symbol has no hole, and no stray fill, outline or glow shows around it, even beside a horn or a hairline. Drawn at its stored size or larger, a pixel that's one and a half texels or more from the border gets all of the fill or none. No outline shows that far from where it belongs, counting full miters, and a glow is never stronger than it ought to be somewhere that near. A lone corner's place and an outline's width and miter come first, so the smoothing beyond a narrow tip or its miter may show.
10. A symbol, with its outline, glow and shadow, never spills out of its field's rectangle, and shows no box around it. A shadow that wouldn't fit is refused.
11. A shadow is the fill and the outline together, moved by its offset, and its corners are as sharp as theirs. It never changes a pixel that they wholly cover, even if they're translucent, and with an offset of (0, 0) it changes none. A style with no shadow does none of a shadow's work.
12. Every rule for fields holds for an atlas's. They share one texel size, and a shape that's as long as the span gets just the field that it would alone. Anywhere in its cell, a symbol looks the same from the texture as from its own field, and no neighbor shows.
13. A saved atlas loads back exactly as it was, and no bytes make loading panic.
14. The package can be added to a new project: `stet add` proves all that it needs to, and exits with 0.

## Other rules
- A sharp corner is a point where the visible border turns by more than 8.13 degrees. Curves are followed in chords that stray up to 2 degrees from them, so a turn of 4 to 12 degrees at the end of a curve may count or not.
- Where the edges of several wedges meet at a point, as in a bow tie, only each wedge's two edges have to differ.
- A flaw's limit depends on the texel size, so the same shape may have a plain corner in a small field and a bevel in a large one. One that's up to about twice the limit across may be taken out too, and so may a tiny step in a smooth edge. The edges beside it may then lean over by up to twice the limit.
- Sides that would meet over eight times that limit from a flat are a stroke's, and the flat is its end. Where a narrow tip's sides cross short of its flaw, the sliver beyond is left out, if it's under ten times the limit long. A speck that's not beside a corner stays.
- A point that's exactly on the border is inside if the shape is just to its right. On a level side, it's inside if the shape is just below that.
- A line or a curve that goes out and comes back the same way has no area, and leaves no mark.
- Curves count as one only along a stretch that goes from an end of either to an end of either, and only if their gap is the same at both ends, to within a 2,000th of the stretch's length. That keeps the sides of a tip apart. In a shape that has shared curves, the gap may also change by a 200,000th of the larger curve's size, so a tip can lose a part that's narrower than that. `contains` and the checker see the merged curves too.
- An outline that doesn't end at its start is closed with a straight line.
- Outlines that enclose no area, such as a font's space, are refused as `:empty`.
- A shape is refused as `:out_of_range` if a coordinate isn't finite or is beyond 1e100, if it's smaller than 1e-100, or if it's more than 1e9 of its own sizes from (0, 0).
- Distances are to chords within an 8,000th of the outlines' extent from their curves. A shape that's under a quarter of that extent gets chords to suit its own size. A very large field gets chords within a quarter of a texel, unless they'd find a sliver beyond the shape's bounds. Corners closer together than a 260,000th of the extent count as one, so a shape that's smaller than that is refused as `:empty`. A sliver that's narrower than a 4,000,000th of the extent may be left out, or a 4,000th beside a curve. So a cusp may end where it gets that thin, and the shape's size with it. Corners are rounded to a 16,000,000th of the extent, which sets README.md's limit for lone corners.
- A shape's size takes in its curves, and not just their chords. A curve that leaves no mark may add to it, but only if it's within a 2,000th of that size from the border.
- Moving a tip of under 35 degrees by a thousandth of a texel can change how a clash beside it is mended, on any coordinates. So for such a tip, rule 7 means that it looks like one of its nudged copies, to within a twentieth of a texel.
- A loop with just one corner also changes channels on its far side. A loop with none has one set.
- Channels stop at `reach + 1.5` texels from the border. Where two unrelated edges would mix into a speck, a channel is moved toward its texel's median, so it's no longer a plain distance. Keeping a lone corner in its place comes first, and may move a channel too. Filling a hole, or removing a stray outline, moves channels further to their texel's side, sparing the texels that are nearest to the border. It only moves a median if it has to, as where a miter runs close by another side, and never past the texel's true distance.
- Of drawing's failures, `:bad_placement` comes first, then `:bad_offset`, and then `:beyond_reach`. A shadow is refused whatever its color or the scale, even if nothing would be drawn.
- A shape that doesn't fill a whole number of texels has up to half a texel to spare on a side. A shadow's miters may use that, but its offset and the outline's width may not. A shadow still fits if it's over the rectangle's side by only half a byte's step of depth, or by the smoothing beyond a narrow tip, and it loses that part. With no outline, only the true shape has to fit, so a shadow may also lose stray ink that a coarse field draws outside the shape's bounds.
- At an edge, a shadow gets as much of a pixel as it covers beyond what the symbol does. So where its edge meets the symbol's from the other side, as when a stroke is moved by just its own width, up to half of the background can show in a line of one pixel.
- An outline's corners are mitered in the texels, and round off from half the reach outward, or from 1.4 texels if that's more. As drawn, the miter has its full width until a texel short of that. With a reach of 3 or more, it loses at most a fifth of a texel for the rest of the way, or half a byte's step more in a reach of over 8.
- An outline has its width to within a twentieth of a texel and half a byte's step, beside a straight side or a gentle curve that has no other side near it. Where two sides' outlines meet, the crease may fill in by half a texel.
- Colors are mixed as they're stored, with no gamma correction.
- A field that's drawn smaller than it's stored is averaged over each pixel, so one that's smaller than a pixel fades away. That goes by `layout.texel_size * scale < 1`, even if only rounding makes it so. A scale of 0 draws nothing.
- An error is measured in whole pixels of the enlargement, so a flaw under a pixel wide may be missed. A pixel whose center is exactly on the border may count on either side. A field with more texels than the enlargement has pixels is sampled at each pixel's center, where drawing would average it.
- The checker compares the margins too, so a size that's nearly all margin is slow to check: 255 texels with a reach of 126 take half a minute at the default enlargement.
- Making a shape slows down with the number of crossings. Half a million of them take half a minute. It also slows with the square of the number of outlines that share one curve: 500 copies of a circle take 6 seconds.
- The span, and whether a shape is under a thousandth of it, go by `shape.size()` with no allowance for rounding. A shape of exactly a thousandth is baked.
- Of repeated names, the one at fault is the first that has come before. So a, b, b, a names b. A size that's too small and a texture that's too tall name no symbol.
- Checking an atlas fails as baking does at the first size, in the given order, that's refused. With no sizes, it bakes nothing, and so refuses nothing and recommends nothing.
- Names are compared byte for byte, and may be empty.
- Loading takes any cells that are separated, even if baking would have set them elsewhere. It can't tell that a texel inside a cell, an origin or the texel size was damaged.
