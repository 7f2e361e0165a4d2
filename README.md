# sharpcorners
Bakes outlines into tiny three-channel distance bitmaps, and draws them at any size with their corners still sharp. A five-pointed star needs 12 x 12 texels.

Each edge is given two of the three channels, so that every corner falls between channels. Drawing interpolates the channels, and their median decides the coverage. Outlines may have lines and Bézier curves, run either way, and overlap or cross themselves.

Corners are as sharp on round coordinates as on any others. Between straight sides, a *lone corner* is a sharp one of 60 degrees or more on its narrower side, with no other side within three texels. With a reach of up to 2, the fill within a texel of it is drawn right, except within a twentieth of a texel of the true border. That holds at any size whose texels are **over a 400,000th of the outlines' extent**, which takes in their control points and any lines that leave no mark. Only a huge field of a shape that's a tiny part of that extent has smaller ones.

A symbol may be built from parts. Outlines that run along the same line, curve or arc leave no seam, wherever each is divided. Two curves count as one where they run side by side **within a 20,000th of the larger one's size**, which is the longer side of the box around its control points. An arc counts as curves of up to 45 degrees each. Parts whose coordinates were rounded more coarsely than that can still show a seam.

That limit is only for curves. Straight sides count as touching where they differ just by the rounding of floats, which is **within 1e-14 of the outlines' largest coordinate** (1e-13 from left to right). Any wider gap between them can show a seam. So can a narrower level one, in the rare case that a row of texels is just that 1e-14 above it. So give parts that share a straight side exact coordinates.

So a gap or a stroke that's wider than a thousandth of the shape stays. The exception is a shape that's a tiny remnant of outlines that cancel: under a 20th of the curve that the gap runs along, or under a 250th of all its outlines.

## Using it
Add the package with `stet add DIR you/sharpcorners`, where DIR is this folder.

```stet
import vectors { vec2 }
import you/sharpcorners { Band, Color, Image, Placement, Shape, Style }

fn main() {
  star = Shape.new(sharpcorners.parse_svg_path("M50 0L79.4 90.5L2.4 34.5H97.6L20.6 90.5Z"))

  // Find the smallest of these fields that's nowhere off by more than 1% of the star's size, and
  // has room for 3 texels of outline and glow.
  report = sharpcorners.check_sizes(star, [12, 16, 20, 24, 32], 0.01, reach: 3)
  best = report.recommended else {
    Console.print("none of those sizes is good enough")
    return
  }

  style = Style {
    fill: Color.hex(0xffd447),
    outline: Band { color: Color.hex(0x7a1f12), width: 0.5 },
    glow: Band { color: Color.hex(0xff6a2a), width: 2.5 },
  }

  var screen = Image.new(640, 640, Color.hex(0x14172b))
  placement = Placement { offset: vec2(120.0, 130.0), scale: 4.0 }
  sharpcorners.draw(edit screen, best.field, placement, style)
  Console.print("{best.field.rgb().size} bytes drew {screen.pixels.size} pixels")
}
```

| Call | What it does |
|-|-|
| `parse_svg_path(d)`, `Outline.polygon(points)` or `Outline { start, steps }` | Makes outlines. y grows downward, so flip a font's. |
| `Shape.new(outlines, rule)` | Finds the visible border and assigns its channels. The rule is `:nonzero`, the default, or `:even_odd`. `colored_loops()` shows the result. |
| `bake(shape, size, reach)` | Returns a `Field` whose longer side has `size` texels, including a margin of `reach + 1` all round. `reach` is how many texels of outline and glow it allows, and is 0 by default. |
| `check_sizes(shape, sizes, tolerance, reach, enlarged_size)` | Bakes each size, enlarges the shape to `enlarged_size` pixels (1,024 by default), compares that with direct filling, and recommends the smallest that meets the tolerance. |
| `draw(edit image, field, placement, style)` | Draws over a picture. The shape's point p lands at `offset + p * scale`. |
| `render(field, size, style)` | Returns a new picture of the whole field. `image.rgba()` gives its bytes. |
| `field.rgb()`, `Field.from_rgb(layout, bytes)` | Converts to and from three bytes a texel. |

The error is the furthest that any wrong pixel is from a pixel of its kind in the other picture, as a fraction of the shape's longer side. It's infinite if either picture has no ink, even if both are blank and so no pixel is wrong. Only an infinite tolerance accepts that. The error covers the fill, and not outlines or glows. A larger field isn't always a better one, so use the size that was checked.

At the default enlargement, the checker sees every straight gap or stroke that's wider than a thousandth of the shape's longer side and longer than a hundredth, at any place and slope. Where a field has lost one, it counts wrong pixels. Their error is still a distance, so a lost stroke that's within the tolerance of other ink is accepted, and so is a lost gap that's as near to other blank space.

**A thinner or shorter part can fall between the pixels' centers,** and the checker may then recommend a field that has lost it. That can be a hairline, the thin end of a tip, or a dot or a hole that's hardly a pixel across. To see one, make `enlarged_size` at least one and a half times the shape's longer side divided by the part's width.

**For an outline whose miters are full, bake with a reach of at least twice the longest miter's length, plus 2.** A miter is `width / sin(angle / 2)` texels long. So an outline of 1 texel needs a reach of 5 for right angles, and 9 for a star's tips of 36 degrees. With less, its corners may round off, though the fill's stay sharp.

To draw on a GPU, upload `field.rgb()` as a linear (not sRGB) texture with bilinear filtering. The depth inside the shape is then `(median(r, g, b) - 0.5) * 2 * field.layout.spread()` texels.

## The demo
```sh
stet build demo/main.stet -o tmp/demo
tmp/demo                        # four symbols
tmp/demo "M0 0L9 4L0 8L3 4Z"    # or your own SVG paths
```
It prints each size's error, and writes symbols.png. A row there has the stored texels, what one channel would make of them, what three do, an outline and a glow, and some smaller sizes.

## Speed
These are bench/main.stet's times for a shield with a cross cut out of it, on one core of an AMD EPYC. No call uses a port or shared state, so you can bake many symbols in parallel.

| Job | Time |
|-|-|
| Make the shape | 0.11 ms |
| Bake 32 texels | 0.06 ms |
| Check one size, at the default 1,024 pixels | 0.75 ms |
| Draw at 64 pixels, with an outline and a glow | 0.01 ms |
| The same at 1,024 pixels | 1.4 ms |

## What's proved
**Corners and channels**
- In each loop of a shape's traced border, two sides that meet at a turn of more than 8.13 degrees never get the same set of channels. `colored_loops` returns just those sides, with those channels. Tracing that border from the outlines is only tested.
- A channel's distance is always to the line of a side that has that channel, unless none was found. That the nearest such side is found is only tested.
- Within 1.4 texels of the nearest side that was found, or half the reach if that's more, each channel of a texel is measured as its own distance. The exceptions are a channel with no side in sight, and a texel that had to be moved to the other side of the border.
- If the lone corners are all in their places as measured, they still are in the field that `bake` returns. If there's no clash either, that field has exactly the measured texels. Mending a clash never takes a lone corner out of its place. These three go by the package's own list of lone corners, and its own samples around them and of clashes, which are only tested. So is putting back a corner that starts out of place.

**Medians and sizes**
- In every field that `bake` returns, each texel's median is 128 or more exactly when `shape.contains` its center. That `contains` follows the curves correctly is only tested, against a count of turns around the point, and it sees curves that run together as one.
- `field.rgb()` has just those texels' channels, in order, and `Field.from_rgb` reads them back. It returns none exactly when the number of bytes is wrong.
- `check_sizes` never recommends a field whose measured error exceeds the tolerance. If any tried size meets it, the smallest such size is recommended. The measuring itself is only tested, against a comparison of every pair of pixels in what `draw` makes, for generated shapes, sizes and reaches.
- With a finite tolerance, it never recommends a field whose enlargement has no ink. That this enlargement is the picture that `draw` makes is only tested.
- `bake` and `check_sizes` fail exactly when a size leaves no room inside the margins.

**Drawing**
- `draw` never changes a pixel that's wholly outside the field's rectangle. What it draws inside is only tested.
- `draw` fails exactly when the field's place isn't finite, its texels would have a negative size, or the outline and the glow are together wider than the reach. It then leaves the picture as it was.
- `render` fails exactly when they're too wide. Its picture's longer side has the size that was asked for, and the other is just long enough for the field. That it has the pixels that `draw` makes is only tested.

**Hangs and panics**
- Every call ends, though no limit on its time is proved.
- No index in the package's own code is out of range, and no sum overflows.
- It still makes 12 checks at run time, and panics if one fails. Each says what it assumes, such as that a traced border closes, and `stet check -v` lists them. No input is known to fail one. The other proofs are about calls that don't panic. A caller's own mistake, such as asking for a texel that's off the field, panics too.

## What's only tested
- That parts leave no seam, and that real gaps stay, on generated parts and the single outlines of what they fill.
- That a stem or a slot stays whole beside sides that are level but for rounding, on generated ones.
- That the default enlargement sees thin gaps and strokes, on generated ones of the least width and length, at any slope and any place among the pixels.
- That lone corners are drawn in their places, on generated corners.
- That round coordinates make no difference, on generated corners with straight and curved sides, down to cusps.
- That a field's layout keeps its shape out of the margin, on generated shapes at any size. The claims would hold of a layout that missed the shape.
- That a shrunken symbol covers its part of each pixel, on generated squares.
- That no box shows around a symbol, on generated shapes, sizes, bands and placements, with reaches of up to 5, and on one shape with reaches of up to 126.
- That an outline has its width and its miters, on generated corners, notches and discs, with reaches of up to 8.
- The distances' values, the removal of specks between texels, the mixing of colors, which outlines are refused, and reading SVG paths.
