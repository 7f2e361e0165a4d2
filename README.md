# sharpcorners
Games need symbols that are sharp at every size, from very small textures. This Stet package bakes a symbol's outlines into a tiny bitmap, called a *field*, and draws that at any size with its corners still sharp. A five-pointed star needs only 12 by 12 *texels*, which are the field's pixels.

A texel holds three distances to the shape's border, in its red, green and blue channels. Each edge is given two of the three, so that every corner falls between channels. Drawing interpolates the channels, and their median decides the coverage. A symbol can have an outline, a glow and a shadow, and many symbols can share one texture.

## A first program
Make a project and add the package to it, where DIR is this folder. Adding it takes a minute or two.

```sh
stet new app tool empty
cd app
stet add DIR you/sharpcorners
```

Put this in src/main.stet. It finds the smallest field that's good enough for a star, and draws that with an outline and a glow.

```stet
import vectors { vec2 }
import you/sharpcorners { Band, Color, Image, Placement, Shape, Style }

fn main() {
  star = Shape.new(sharpcorners.parse_svg_path("M50 0L79.4 90.5L2.4 34.5H97.6L20.6 90.5Z"))

  // Find the smallest of these fields that's nowhere off by more than 1% of the star's size, and
  // has room for 3 texels of outline and glow.
  report = sharpcorners.check_sizes(star, [12, 16, 20, 24, 32], 0.01, reach: 3)
  best = report.recommended else {
    Console.print("none of those sizes is good enough")
    return
  }

  style = Style {
    fill: Color.hex(0xffd447),
    outline: Band { color: Color.hex(0x7a1f12), width: 0.5 },
    glow: Band { color: Color.hex(0xff6a2a), width: 2.5 },
  }

  var screen = Image.new(640, 640, Color.hex(0x14172b))
  placement = Placement { offset: vec2(120.0, 130.0), scale: 4.0 }
  sharpcorners.draw(edit screen, best.field, placement, style)
  Console.print("{best.field.rgb().size} bytes drew {screen.pixels.size} pixels")
}
```

Build it with `stet build`, and run `tmp/main`. It prints:

```text
1200 bytes drew 409600 pixels
```

The picture is in `screen`, and `screen.rgba()` gives its bytes. To see some pictures, run the demo from this folder:

```sh
stet build demo/main.stet -o tmp/demo
tmp/demo                        # four symbols
tmp/demo "M0 0L9 4L0 8L3 4Z"    # or your own SVG paths
```

It prints each size's error, and writes symbols.png. A row there has the stored texels, what one channel would make of them, what three do, an outline and a glow, and some smaller sizes.

## Baking and drawing
Outlines may have lines and Bézier curves, run either way, and overlap or cross themselves. So a symbol may be built from parts. Parts that run along the same line, curve or arc leave no seam, wherever each is divided.

| Call | What it does |
|-|-|
| `parse_svg_path(d)`, `Outline.polygon(points)` or `Outline { start, steps }` | Makes outlines. y grows downward, so flip a font's. |
| `Shape.new(outlines, rule)` | Finds the visible border and assigns its channels. The rule is `:nonzero`, the default, or `:even_odd`. `colored_loops()` shows the result, with any tiny flaws still in it. |
| `bake(shape, size, reach)` | Returns a `Field` whose longer side has `size` texels, including a margin of `reach + 1` all round. `reach` is how many texels of outline and glow it allows, and is 0 by default. A shadow needs room in that margin too. |
| `check_sizes(shape, sizes, tolerance, reach, enlarged_size)` | Bakes each size, enlarges the shape to `enlarged_size` pixels (1,024 by default), compares that with direct filling, and recommends the smallest that meets the tolerance. |
| `draw(edit image, field, placement, style)` | Draws over a picture. The shape's point p lands at `offset + p * scale`. |
| `render(field, size, style)` | Returns a new picture of the whole field. `image.rgba()` gives its bytes. |
| `field.rgb()`, `Field.from_rgb(layout, bytes)` | Converts to and from three bytes a texel. |

### Choosing a size
The error is the furthest that any wrong pixel is from a pixel of its kind in the other picture, as a fraction of the shape's longer side. It's infinite if either picture has no ink, even if both are blank and so no pixel is wrong. Only an infinite tolerance accepts that. The error covers the fill, and not outlines, glows or shadows. A larger field isn't always a better one, so use the size that was checked.

### Outlines and glows
An outline lies outside the fill, and a glow fades away outside that. Neither shows through a translucent fill. Their widths are in texels, so they grow with the symbol. If together they're wider than the field's reach, drawing fails with `:beyond_reach`.

**For an outline whose miters are full, bake with a reach of at least twice the longest miter's length, plus 2.** A *miter* is the point that an outline comes to at a corner, and is `width / sin(angle / 2)` texels long. So an outline of 1 texel needs a reach of 5 for right angles, and 9 for a star's tips of 36 degrees. With less, its corners may round off, though the fill's stay sharp.

### Shadows
A style may have a drop shadow, and has none by default.

```stet
style = Style {
  fill: Color.hex(0xffffff),
  shadow: Shadow { color: Color.hex(0x000000), offset: vec2(2.0, 1.0) },
}
```

The shadow is the fill and the outline together, in that one color, moved right and down by the offset. That's in texels, so it grows with the symbol, and either part may be negative or a fraction. It isn't blurred, and its edges are smoothed as the symbol's are. The glow casts no shadow, and lies over this one. The shadow never shows through a translucent fill or outline, so a label can fade, and with an offset of (0, 0) it's wholly hidden. An offset that isn't finite is refused as `:bad_offset`.

**A shadow has to fit in its field's rectangle, or drawing fails with `:beyond_reach`.** The margin is `reach + 1` texels, and the glow takes none of it from the shadow.
- With no outline, each part of the offset may be up to `reach + 1`, either way.
- An outline's width comes off that. So does the rest of any miter that would be moved over the rectangle's side, so a pointed symbol may be refused where a round one isn't. To suit every symbol, bake with a reach of at least the offset's longer part plus the longest miter's length.

## Atlases
An atlas holds a font or an icon set in one texture, at one scale, so every symbol's outline has the same weight.

```stet
import vectors { vec2 }
import you/sharpcorners { Atlas, Color, Image, NamedShape, Placement, Shape, Style }

fn named(name: Str, path: Str) -> NamedShape {
  NamedShape { name, shape: Shape.new(sharpcorners.parse_svg_path(path)) }
}

fn main() {
  symbols = [
    named("stop", "M0 0H100V100H0Z"),
    named("play", "M0 10L70 50L0 90Z"),
    named("minus", "M0 40H45V60H0Z"),
  ]

  // Find the smallest of these sizes at which no symbol is off by more than 1% of the longest one,
  // in a texture that's 128 texels wide.
  report = sharpcorners.check_atlas_sizes(symbols, [14, 20, 24, 32], 128, 0.01, reach: 1)
  best = report.recommended else {
    for trial in report.trials { Console.print("at {trial.size}, {trial.worst} is the worst") }
    return
  }

  saved = best.atlas.to_bytes()

  // The game needs only those bytes.
  atlas = Atlas.from_bytes(saved)
  play = atlas.symbol("play") else panic("the atlas has that name")
  var screen = Image.new(640, 640)
  placement = Placement { offset: vec2(120.0, 120.0), scale: 4.0 }
  sharpcorners.draw(edit screen, play.field, placement, Style { fill: Color.hex(0xffd447) })
  Console.print("play is at {play.left}, {play.top} in {atlas.texture().height} rows")
}
```

| Call | What it does |
|-|-|
| `bake_atlas(symbols, size, width, reach)` | Returns an `Atlas` whose texture is `width` texels wide. `reach` is 0 by default. |
| `check_atlas_sizes(symbols, sizes, width, tolerance, reach, enlarged_size)` | Bakes an atlas at each size, and recommends the smallest at which every symbol meets the tolerance. Each trial has its `size`, its `atlas`, a measurement for each symbol, the largest `error`, and the name of the `worst` symbol, which is the first on a tie. |
| `atlas.names()` | Lists the names in the order that they were given. |
| `atlas.symbol(name)` | Returns the `left` and `top` of that symbol's cell, and a copy of its `field`. It's none unless the name is exact. |
| `atlas.texture()` | Has a `width`, a `height` and `rgb()`, which gives three bytes a texel. |
| `atlas.to_bytes()`, `Atlas.from_bytes(bytes)` | Saves and loads. |

The *span* is the longest side of any shape. A shape that long gets just the field that `bake` gives it at `size`. The others have texels of the same size, and as few as hold the shape and its margins. The checker enlarges them all alike, so that the span has `enlarged_size` pixels. Its errors, and its limits on thin parts, are then **fractions of the span, and not of each symbol.** One blank symbol makes a size's error infinite.

Cells are set in rows, tallest first, with ties in the given order. A texel of 0 separates each from the others and from the edges, and every other texel outside them is 0 too.

Baking fails with the first of these that applies: `:no_symbols`, `:repeated_name`, `:tiny_shape` for one under a thousandth of the span, `:too_small` for the reach, `:too_wide` for the texture, and `:too_tall` for over 16,384 rows. Those that are about a symbol hold the first such symbol's name. Checking fails if baking would at any of its sizes.

### The saved format
Numbers are big-endian. Integers are unsigned, and floats are IEEE 754 doubles.

| Bytes | What they hold |
|-|-|
| 4 | `SCA1`, in ASCII |
| 2, 2 | The texture's width and height, each from 1 to 16,384 |
| 2 | The reach, up to 126 |
| 8 | The texel size, as a float |
| 8 | The number of symbols |
| | **For each symbol, in the given order:** |
| 2, 2, 2, 2 | Its cell's left, top, width and height |
| 8, 8 | Its origin's x and y, as floats |
| 8 | The number of bytes in its name |
| that many | Its name, in UTF-8 |
| | **And last:** |
| 3 × width × height | The texture's red, green and blue, row by row from the top left |

Loading fails with `:not_an_atlas`, `:cut_short`, `:runs_on`, `:out_of_range`, `:invalid_name` or `:repeated_name`, or with `:not_separated` if a cell touches another or an edge, or a texel outside the cells isn't 0. There's no checksum.

## Drawing on a GPU
For a single field, upload `field.rgb()` as a linear (not sRGB) texture with bilinear filtering. The depth inside the shape is then `(median(r, g, b) - 0.5) * 2 * field.layout.spread()` texels.

For an atlas, upload `atlas.texture().rgb()` in the same way. Its rows have no padding, so set OpenGL's `GL_UNPACK_ALIGNMENT` to 1. **Use no mipmaps, anisotropic filtering or compression,** since those would reach past the one blank texel to a neighbor.

Draw a rectangle for each symbol, where `layout` is `symbol.field.layout`:

| Corner | In the shape's coordinates | In the texture's, from 0 to 1 |
|-|-|-|
| Top left | `layout.origin` | `(left, top) / (texture.width, texture.height)` |
| Bottom right | `layout.origin + (layout.width, layout.height) * layout.texel_size` | `(left + layout.width, top + layout.height) / (texture.width, texture.height)` |

```glsl
// `spread` is layout.spread(), and `zoom` is layout.texel_size * scale, in pixels.
float depth_at(vec2 at) {
  vec3 c = texture(atlas, at).rgb;
  return (max(min(c.r, c.g), min(max(c.r, c.g), c.b)) - 0.5) * 2.0 * spread;
}

float coverage(float depth) { return clamp(depth * max(zoom, 1.0) + 0.5, 0.0, 1.0); }

// With multisampling, declare uv as `centroid`, so that it stays in the cell.
vec4 color_at(vec2 uv) {
  float depth = depth_at(uv);
  float fill = coverage(depth);
  float with_outline = coverage(depth + outline_width);

  // `top_left` and `bottom_right` are the cell's corners in the texture, as in the table. The clamp
  // stops at the blank texels around the cell, so that no neighbor casts a shadow into it.
  vec2 texel = 1.0 / vec2(textureSize(atlas, 0));
  vec2 moved = clamp(uv - shadow_offset * texel, top_left - 0.5 * texel, bottom_right + 0.5 * texel);
  float shadow = max(coverage(depth_at(moved) + outline_width) - with_outline, 0.0);

  // The colors are premultiplied by their alphas, so blend with (GL_ONE, GL_ONE_MINUS_SRC_ALPHA).
  return fill_color * fill + outline_color * (with_outline - fill) + shadow_color * shadow;
}
```
A shadow needs no larger rectangle. The shader can't refuse one that doesn't fit, and cuts it off, so try each symbol's style with `render` first.

## Limits
A field or a picture has at most 16,384 texels or pixels on a side, and a reach is at most 126. The rest of this section says exactly how good a picture is. The outlines' *extent* is the longer side of the box around them, which takes in their control points and any lines that leave no mark. NOTES.md has the finer points.

### Corners
Corners are as sharp on round coordinates as on any others. Between straight sides, a *lone corner* is a sharp one of 60 degrees or more on its narrower side, with no other side within three texels. With a reach of up to 2, the fill within a texel of it is drawn right, except within a twentieth of a texel of the true border. That holds at any size whose texels are **over a 400,000th of the outlines' extent.** Only a huge field of a shape that's a tiny part of that extent has smaller ones.

A corner with a tiny flaw, as where a rounded path just misses its start, is drawn as the plain corner is. A flaw is *tiny* if all of it is nearer to the corner than **both a thousandth of the shape's longer side and a twentieth of a texel.** It may be a flat, a step, a spike or a loop, and the corner may point in or out, and have straight or curved sides. Where the plain corner would be a lone one, the fill is right except within a tenth of a texel of the true border, and the outline is within a fifth of a texel of the plain corner's. A bevel whose ends are over twice that limit apart always stays a bevel, and so does the end of a stroke.

Very rarely, a flaw that's near that limit puts an outline over a fifth of a texel from the plain corner's. That was seen once in 80,000 generated flaws.

### Holes and stray ink
Away from its border, a symbol has no hole, and no speck shows around it. A pixel is *clear* if its center is **one and a half texels or more** from the true border. When a field is drawn at its stored size or larger, at any offset, a clear pixel gets all of the fill if it's inside the shape, and none if it's outside. That goes for single fields, for atlases and for the shader. There are two exceptions, where a clear pixel may be partly covered, but is never on the wrong side, so the checker never counts it as wrong:
- **Beyond a tip or a notch of under 60 degrees,** which is where that corner is the border's nearest point.
- **With a reach of over 20.**

A hairline that's too thin for its field may be broken or lost, but the pixels around it are still right, even at a bend.

The rule on clear pixels also has two limits, which are seldom met:
- **A lone corner's place comes first.** Where several face each other from hardly three texels apart, a corner and a clear pixel can need the same channels, and the pixel may then be partly covered.
- **It holds for texels of at least a 50,000th of the outlines' extent.** Smaller ones take a shape that's a small part of its own outlines, such as under an 800th at 64 texels. A clear pixel beside a tiny curve may then be partly covered.

No stray outline or glow shows either. When a field is drawn at its stored size or larger, no outline shows **one and a half texels or more** from where it belongs, counting full miters, and a glow is never stronger than it ought to be somewhere that near. That goes for shadows, atlases and the shader too. The two limits above apply, and so does the one below for a tiny shape's blot. A narrow miter is so shallow that the smoothing of its edge goes further. So **beyond the miter of a tip of under 60 degrees,** or of any corner with a reach of over 20, a pixel may be partly covered, by up to about a half.

**In an atlas, a shape that's only a few hundredths of a texel long, or less, can have a blot on its outline or its glow,** beyond a narrow tip. That mostly takes a reach of 8 or more, but at a thousandth of a texel, 4 can be enough. The fill isn't affected, and the checker doesn't measure it.

### Seams and gaps
Two curves count as one where they run side by side **within a 20,000th of the larger one's size**, which is the longer side of the box around its control points. An arc counts as curves of up to 45 degrees each. Parts whose coordinates were rounded more coarsely than that can still show a seam.

That limit is only for curves. Straight sides count as touching where they differ just by the rounding of floats, which is **within 1e-14 of the outlines' largest coordinate** (1e-13 from left to right). Any wider gap between them can show a seam. So can a narrower level one, in the rare case that a row of texels is just that 1e-14 above it. So give parts that share a straight side exact coordinates.

So a gap or a stroke that's wider than a thousandth of the shape stays. The exception is a shape that's a tiny remnant of outlines that cancel: under a 20th of the curve that the gap runs along, or under a 250th of all its outlines.

### What the checker sees
At the default enlargement, the checker sees every straight gap or stroke that's wider than a thousandth of the shape's longer side and longer than a hundredth, at any place and slope. Where a field has lost one, it counts wrong pixels. Their error is still a distance, so a lost stroke that's within the tolerance of other ink is accepted, and so is a lost gap that's as near to other blank space.

**A thinner or shorter part can fall between the pixels' centers,** and the checker may then recommend a field that has lost it. That can be a hairline, the thin end of a tip, or a dot or a hole that's hardly a pixel across. To see one, make `enlarged_size` at least one and a half times the shape's longer side divided by the part's width.

## Speed
These are bench/main.stet's times for a shield with a cross cut out of it, on one core of an AMD EPYC. No call uses a port or shared state, so you can bake many symbols in parallel.

| Job | Time |
|-|-|
| Make the shape | 0.11 ms |
| Bake 32 texels | 0.08 ms |
| Check one size, at the default 1,024 pixels | 0.75 ms |
| Draw at 64 pixels, with an outline and a glow | 0.01 ms |
| The same at 1,024 pixels | 1.4 ms |
| The same with a shadow too | 1.9 ms |

test/large_atlases.stet makes 2,500 stars, bakes them into an atlas of 1,051 by 1,051 texels, saves and loads it, and draws each by name at 32 pixels. That takes 0.2 s in all.

## What's proved
The compiler proves these for every input. The list also says where each proof stops.

**Corners and channels**

A shape's *border* is the loops of straight sides that `colored_loops` returns. A field is measured to that border with its tiny flaws taken out, and usually with finer chords if the field is very large. Tracing the border and taking out flaws are only tested.
- Two sides that meet at a turn of more than 8.13 degrees never get the same set of channels, in the shape's border or in a field's. This is only about sides that touch, so it isn't proved that the sides of a flawed corner end up doing so.
- Each channel is measured to the line of a side that has that channel, unless none was found. That the nearest such side is found is only tested.
- Near the border, each of a texel's channels starts out as that measurement. Near means within 1.4 texels of the nearest side that was found, or half the reach if that's more. The exceptions are a channel with no side in sight, and a texel that had to be moved to the other side of the border.
- Baking then mends three things: lone corners that are out of place, *clashes*, where two unrelated edges mix into a speck, and *shallows*, which would show as a hole or as a spot of stray fill, outline or glow. If it finds none of them, it changes no texel.
- Mending a clash or a shallow never takes a lone corner out of its place. If all the lone corners start in their places, they still are in the field that `bake` returns.
- Mending a shallow only moves channels further to their texel's own side of the border.
- The search for shallows gives each small square that it looks at a bound. With exact bilinear filtering, the median is at least that everywhere in the square, so no dip can fall between samples.

Finding lone corners, clashes and shallows, judging whether a corner is in its place, and whether the mending works are only tested. So it isn't proved that a corner is drawn sharp, or that a symbol has no hole or stray ink.

**Medians and sizes**
- In every field that `bake` returns, each texel's median is 128 or more exactly when `shape.contains` its center, tiny flaws included. That `contains` follows the curves correctly is only tested, against a count of turns around the point, and it sees curves that run together as one.
- `field.rgb()` has just those texels' channels, in order, and `Field.from_rgb` reads them back. It returns none exactly when the number of bytes is wrong.
- `check_sizes` never recommends a field whose measured error exceeds the tolerance. If any tried size meets it, the smallest such size is recommended.
- With a finite tolerance, it never recommends a field that it saw as blank.
- `bake` and `check_sizes` fail exactly when a size leaves no room inside the margins.

The measuring itself is only tested, for fields and for atlases, and so is that the checker sees the picture that `draw` makes. The tests compare every pair of pixels, for generated shapes, sizes and reaches.

**Drawing**
- `draw` never changes a pixel that's wholly outside the field's rectangle, even with a shadow.
- `draw` fails exactly when the field's place isn't finite, its texels would have a negative size, the outline and the glow are together wider than the reach, or a shadow's offset isn't finite or has no room. It then leaves the picture as it was.
- A shadow has no room if the outline's width and the offset's longer part are together over `reach + 1`. Otherwise, one with no outline always has room. One with an outline has none only if a search finds it crossing the rectangle's side. That search is only tested, so it isn't proved that every shadow that fits is accepted, or that an accepted one is whole.
- At each point that's sampled, the shadow gets no more than the share that the fill and the outline leave. It gets nothing if they leave none, or if the point is just as deep in the shadow as in the symbol.
- `render` fails exactly when the outline and the glow are too wide, or a shadow's offset isn't finite or has no room. Its picture's longer side has the size that was asked for, and the other is just long enough for the field.

The pixels inside the rectangle are only tested, for both `draw` and `render`. That includes reading the depths, working out the fill's and the outline's shares, and mixing the colors. So it isn't proved that a shadow leaves a covered pixel as it was.

**Atlases**
- Each symbol's field has the atlas's one texel size and reach, and what's proved above of a baked field's medians and channels holds for it. A shape that's as long as the span gets exactly the field that `bake` gives it. How many texels a shorter one gets, and that it's centered, are only tested.
- The names come back in the given order, and a name gives a symbol exactly when it's one of them.
- In every atlas, baked or loaded, at least one texel separates any two cells, and each from the edges, and every texel outside them is 0. A symbol's cell holds its field's texels, and the ring around it is 0, which is all that bilinear filtering reads in the cell. The shader's shadow is read from outside the cell, and that its clamp keeps neighbors out is only tested.
- `texture.rgb()` has just the texture's channels, in order.
- `bake_atlas` fails for the first reason that applies, names the first symbol at fault, and fails for no other reason. Less is proved of `:too_tall`: only that the texture would be too tall if each symbol had a row of the full size. Its real height is tested against a plain model.
- `check_atlas_sizes` fails exactly when baking does at one of its sizes. It never recommends a size at which any symbol's measured error exceeds the tolerance, or, with a finite tolerance, one at which it saw any symbol as blank. If every symbol meets the tolerance at some size, the smallest such size is recommended. A trial's `error` and `worst` are only tested.
- A saved atlas loads back with the same names, order, cells, layouts and texture. No bytes make loading panic. That bytes which are cut short or run on are refused is only tested.

**Hangs and panics**
- Every call ends, though no limit on its time is proved.
- No index in the package's own code is out of range, and no sum overflows.
- It still makes 14 checks at run time, and panics if one fails. Each says what it assumes, such as that a traced border closes, and `stet check -v` lists them. No input is known to fail one. The other proofs are about calls that don't panic. A caller's own mistake, such as asking for a texel that's off the field, panics too.

## What's only tested
Tests check each of these on examples or on generated inputs, but no proof covers it.
- That clear pixels are right, on generated polygons, crossing strokes, facing tips, bent hairlines, curves and an atlas's shorter symbols, with reaches of up to 8 for all of them, 20 for polygons and 126 for single ones. Also beside generated curves in fields of thousands of texels, and by test/solid_strokes.stet, for four symbols at 49 sizes and four reaches. The shader's formula is the one that `draw` uses, but the shader itself hasn't been run.
- That no stray outline or glow shows, at any width, on generated crescents, bent hairlines, curves and facing tips with reaches of up to 8, and an atlas's polygons with reaches of up to 20. Also beside generated curves in fields of thousands of texels.
- That a corner with a tiny flaw is drawn as the plain one, on generated flats, steps, spikes, loops, roundings and specks, at tips and notches of 60 degrees or more, with straight and curved sides and reaches of up to 8. Narrower tips, bevels and strokes' ends only have examples.
- That parts leave no seam, and that real gaps stay, on generated parts and the single outlines of what they fill.
- That a stem or a slot stays whole beside sides that are level but for rounding, on generated ones.
- That the default enlargement sees thin gaps and strokes, on generated ones of the least width and length, at any slope and any place among the pixels.
- That lone corners are drawn in their places, on generated corners.
- That round coordinates make no difference, on generated corners with straight and curved sides, down to cusps.
- That a field's layout keeps its shape out of the margin, on generated shapes at any size, alone or at an atlas's scale. The claims would hold of a layout that missed the shape.
- That a shrunken symbol covers its part of each pixel, on generated squares.
- That no box shows around a symbol, on generated shapes, sizes, bands and placements, with reaches of up to 5, and on one shape with reaches of up to 126.
- That an outline has its width and its miters, on generated corners, notches and discs, with reaches of up to 8.
- That a shadow is the moved symbol, corners included, that it leaves covered pixels alone, that an unmoved one changes nothing, and that a shrunken one is averaged, on generated shapes and styles with reaches of up to 5. The shader's shadow is compared with `draw`'s through a copy of its formula in Stet.
- That a shape of under a texel, as an atlas can have, shows no ink away from it, on generated triangles with tips of 20 degrees or more and reaches of up to 8.
- That the package can be added to a new project, and that the first program above runs there, by slow/adding.sh, which has to be run by hand.
- The distances' values, the removal of specks in an outline or near the border, the mixing of colors, which outlines are refused, and reading SVG paths.

## Where things are
| Place | What's there |
|-|-|
| sharpcorners.stet | This has all that a caller can use, with its claims. |
| core/ | The code is here, and each file starts by saying what it's for. shape.stet traces the border, field_border.stet suits that to one field, and baking.stet measures and mends the texels. drawing.stet draws, comparing.stet is the checker, and atlas.stet makes atlases. A module's own tests are beside it. |
| sharpcorners.tests, tests/ | These test the package as a caller sees it. The first is for the checker, and the others are filed by subject. Their helpers are in pictures.tests, scenes.tests, symbols.tests and core/samples.tests. |
| test/ | These scripts put the largest inputs through a real build. |
| slow/adding.sh | This adds the package to a new project, and runs the first program above. Run it by hand after changing a claim. |
| demo/, bench/ | These are the demo and the benchmark. |
| proofs/ | `stet prove` saves proofs here. |
| SPEC.md, NOTES.md | These have the brief, and the rules that must always hold. |

To check a change, run `stet prove --thorough` and then `stet test --thorough --scripts`.
