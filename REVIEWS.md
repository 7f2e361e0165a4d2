# Reviews

## 2027-01-09, of 6218a68 (drop shadows)
One bug was found. It's in corners, and shows with no shadow too.

### Bug: a path that misses its start by a rounding error loses that corner
**Input.** `m12 2 8.66 15h-17.321l8.66-15z` is a triangle in relative steps, rounded to three places as an icon's path often is. It ends at (11.999, 2), so its tip has a flat that's a 17,000th of its size. Bake it at 12 with no reach, and draw it at a scale of 20 with no offset, on 480 by 480 pixels.

**The right answer** is a sharp tip at (240, 40), so the pixel (240, 60) is filled. SPEC.md promises to preserve corners, and rule 9 says that they're as sharp on nearby coordinates as on round ones. The flat is a 50th of a pixel wide here. `m12 2 8.66 15h-17.321z`, which differs only by that flat, has ink from row 41, and `check_sizes` finds an error of 0.1% at size 6.

**The program** cuts the tip off flat at row 70, which is 8.6% of the shape, and leaves (240, 60) blank. The checker does see it, and so recommends none of the sizes 4, 6, 8, 12, 16, 24, 32, 48 and 64 at a tolerance of 1%. `bake` and `bake_atlas` give no warning. The rule on lone corners leaves this case out, since the flat is another side, but no user would see two corners there.

More cases:
- `M2 2H22V22H2L2.001 2.001z`, baked and drawn the same way, has one round corner, and (44, 44) is blank. It needs 32 texels for 1%, where `M2 2H22V22H2z` is exact at 4.
- `M2 2H22V22H2L1.999 1.99z` grows a horn on its outline. Bake it at 32 with a reach of 6, and draw it at a scale of 10 and an offset of (60, 60), with an outline of 2. The outline should start at row 58, as the plain square's does, and starts at row 31. A shadow of (0, -3) is then refused, though the plain square's is drawn.
- Of 300 regular polygons at random angles, written in rounded relative steps, 36 were off by over 1% at size 12. With the last step left to `z`, none was off by over 0.5%.

### Known gaps, for the owner to decide
README.md or NOTES.md names each of these, and each was seen.
- **A finite shadow can be refused,** though the ticket sets no limit. README.md's own shadow, of (2, 1), fails as `:beyond_reach` on a field with the default reach of 0. With an outline, one style can suit some of an atlas's symbols and fail on others. Even square corners can fail at the limit: `M0 0H18V2H0ZM0 5H18V7H0ZM0 10H18V12H0Z` at 16, with a reach of 3 and an outline of 1, refuses (3, 0) and takes (2.9, 0).
- **A stroke that's moved by its own width shows the background between it and its shadow.** Bake `M0 0H20V100H0Z` at 20 with a reach of 4, and draw it at a scale of 1 and (50.5, 5), in the ticket's colors, with a shadow of (2, 0). Column 70 is (128, 128, 228), between white and black, where it should be gray. Real letters with a shadow of one pixel lost at most 1.3% of its ink in all.
- **The checker can recommend a field that has lost a hairline.** `M0 0H100V50H0ZM50.06 50h.04v40h-.04z` gets size 12 at a tolerance of 1%, without its tail of 40 units.
- **Straight parts that are a rounding error apart can show a seam.** `M0 0H49.9999V100H0ZM50.0001 0H100V100H50.0001Z` has none at size 20, and an error of 2.6% at 21.
- **A damaged atlas can load.** With a texel in a symbol's middle set to 0, loading still succeeds.

### What else was tried
These went through a built caller, and were compared with separately written filling and distances. None gave a panic or broke a rule.
- 110,000 bakes of glyphs from seven DejaVu fonts, and 140,000 of lines, curves and arcs on coarse, turned and shifted grids, under both fill rules. They were searched for wrong borders, holes, specks and gaps in outlines.
- 60,000 shadows from saved and loaded atlases, against the moved symbol, enlarged and shrunken. At the very limit of the offset, a few lost the pixel or two that NOTES.md allows.
- Twelve plain icons with the longest shadow that README.md allows, at reaches of up to 126.
- 300 of the checker's measurements, against a search of every pixel. Also atlases that were cut short or had a byte changed, and odd SVG numbers, flags and arcs.
- Large shapes, such as a 177 by 177 QR code and 3,600 halftone dots. The dots took 13 s at size 512 with a reach of 32, and 71 s at 1,024 with a reach of 126. With reaches of up to 8, nothing took over 4 s.

The GLSL was read and not run. No case was found for the two limits of the rule on clear pixels, or for a tiny shape's blot.

## 2027-01-09, a second review, of bf9b48b
Two more bugs were found. The code is the same as above, so that review's bug and gaps are still open. Each picture here is drawn at a scale of 2 and an offset of (80, 80), on 400 by 400 transparent pixels, unless it says otherwise.

### Bug: a stray dot of outline and glow floats beside a crescent's horn
**Input.** `M61.25 1.28A50 50 0 0 0 38.75 98.72A40 50 13 0 1 61.25 1.28Z` is a tilted crescent moon. Bake it at 48 with a reach of 8, and draw it with an opaque outline of 2.

**The right answer** leaves the pixel (193, 122) blank. It's 6.2 texels from the shape, which is three times the outline's width, and it's off to the side of the horn, where no miter goes. README.md only allows a blot on a shape that's a few hundredths of a texel long, and this one is 30.

**The program** gives that pixel all of the outline's color, in a dot of 8 pixels with nothing around it. A shadow copies the dot, and an atlas has it too. With just a glow of 8, the pixel's alpha is 194, and it's 13 and 15 a texel to either side. Nothing warns of it: `check_sizes` only measures the fill, and finds an error of 0.35%.

More cases:
- README.md's own style shows it, with an outline of 0.5 and a glow of 2.5. Bake `M62.94 1.7A50 50 0 0 0 37.06 98.3A40 50 15 0 1 62.94 1.7Z` at 64 with a reach of 3, where its error is 0.2%, and draw it at a scale of 4 and (40, 40), on 500 by 500 pixels. The pixel (183, 450) is 2.6 texels out, where the glow should be nearly gone, and its alpha is 241.
- Whole coordinates have it too. `M100 40Q70 40 40 10L100 70Q70 40 100 40Z`, at 24 with a reach of 4 and an outline of 1, has a dot at (258, 241), which is 3.5 texels out.
- Crescents at every tilt were baked 4,272 times, at 24 to 64 texels with reaches of 3 to 8. Of those fields, 139 had such a spot, and 22 of the 139 met a tolerance of 1%. The spots that were looked at were all near a horn.

### Bug: a bend in a hairline grows blobs of fill, on clear pixels
**Input.** `M0 50H50L80 40L100 100L80 39.99L50 50V100H0Z` is a square with a bent line that goes out and comes back 0.01 off, as rounding can leave it. Bake it at 32 with a reach of 8, and draw just its fill.

**The right answer** leaves the pixel (253, 129) blank. It's 2.3 texels from the border, so rule 18 gives it none of the fill. The nearest corner is the bend, of 90 degrees, so neither exception applies, and they wouldn't allow the wrong side anyway. With `40` in place of `39.99`, nothing is drawn there.

**The program** fills that pixel wholly. Around the bend it draws blobs that cover 99 clear pixels. The line's area is 0.25 square units, and about 114 are inked along it. The checker rejects this size, but `bake` gives no warning.

More cases:
- `M0 60V100H100V60L50 10L0 60L50 10.11L100 60Z` is a block with a thin roof. At 12 with a reach of 2, it has a spike of fill over the roof's peak, and (183, 39) is filled, 1.8 texels from the border.
- With a reach of 0, clear pixels were only partly covered. Roofs and chevrons that were 0.2 or more thick at the bend had no such fault.

### The first review's bug isn't only at a path's start
`M3.34 17L12 2H12.001L20.66 17Z` has its tiny flat in the middle of the path. It's off by 2.5% at size 6 and 1.4% at 24, and by about 0.1% without the flat.

### What else was tried
These went through a built caller. The fields were compared with a separately written SVG reader, filling and distances. None gave a panic.
- The 710 paths of the Adwaita icons, in 60,000 bakes with reaches of up to 20, and most of them in saved and loaded atlases. All were read rightly, and none had a wrong clear pixel. In the atlases, none showed a box. A few with hairlines or narrow tips had small spots of outline. Scaling by 1e60 or 1e-60, or moving by a million, changed no error by over 1%.
- Those icons laid over divided and reversed copies of themselves, 22,000 times. They always canceled when they should, and otherwise differed only in slivers.
- 330,000 bakes of cusps, needles, fans, retraced lines, and outlines that miss each other by 1e-15 to 1e-2 of their size. Both bugs came from these. The wrong clear pixels that were looked at were all on or beside hairlines.
- Heavy shapes, such as a coast of 200,000 points, 600 overlapping discs and 2,000 rays from one point, and checking hairlines at 16,384 pixels. No call took over 4 s.

Twelve atlas triangles of a hundredth to a tenth of a texel didn't show the tiny shape's blot. The GLSL still hasn't been run.
