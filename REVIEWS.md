# Reviews

## 2027-01-09, of 6218a68 (drop shadows)
One bug was found. It's in corners, and shows with no shadow too.

### Bug: a path that misses its start by a rounding error loses that corner
**Input.** `m12 2 8.66 15h-17.321l8.66-15z` is a triangle in relative steps, rounded to three places as an icon's path often is. It ends at (11.999, 2), so its tip has a flat that's a 17,000th of its size. Bake it at 12 with no reach, and draw it at a scale of 20 with no offset, on 480 by 480 pixels.

**The right answer** is a sharp tip at (240, 40), so the pixel (240, 60) is filled. SPEC.md promises to preserve corners, and rule 9 says that they're as sharp on nearby coordinates as on round ones. The flat is a 50th of a pixel wide here. `m12 2 8.66 15h-17.321z`, which differs only by that flat, has ink from row 41, and `check_sizes` finds an error of 0.1% at size 6.

**The program** cuts the tip off flat at row 70, which is 8.6% of the shape, and leaves (240, 60) blank. The checker does see it, and so recommends none of the sizes 4, 6, 8, 12, 16, 24, 32, 48 and 64 at a tolerance of 1%. `bake` and `bake_atlas` give no warning. The rule on lone corners leaves this case out, since the flat is another side, but no user would see two corners there.

More cases:
- `M2 2H22V22H2L2.001 2.001z`, baked and drawn the same way, has one round corner, and (44, 44) is blank. It needs 32 texels for 1%, where `M2 2H22V22H2z` is exact at 4.
- `M2 2H22V22H2L1.999 1.99z` grows a horn on its outline. Bake it at 32 with a reach of 6, and draw it at a scale of 10 and an offset of (60, 60), with an outline of 2. The outline should start at row 58, as the plain square's does, and starts at row 31. A shadow of (0, -3) is then refused, though the plain square's is drawn.
- Of 300 regular polygons at random angles, written in rounded relative steps, 36 were off by over 1% at size 12. With the last step left to `z`, none was off by over 0.5%.

### Known gaps, for the owner to decide
README.md or NOTES.md names each of these, and each was seen.
- **A finite shadow can be refused,** though the ticket sets no limit. README.md's own shadow, of (2, 1), fails as `:beyond_reach` on a field with the default reach of 0. With an outline, one style can suit some of an atlas's symbols and fail on others. Even square corners can fail at the limit: `M0 0H18V2H0ZM0 5H18V7H0ZM0 10H18V12H0Z` at 16, with a reach of 3 and an outline of 1, refuses (3, 0) and takes (2.9, 0).
- **A stroke that's moved by its own width shows the background between it and its shadow.** Bake `M0 0H20V100H0Z` at 20 with a reach of 4, and draw it at a scale of 1 and (50.5, 5), in the ticket's colors, with a shadow of (2, 0). Column 70 is (128, 128, 228), between white and black, where it should be gray. Real letters with a shadow of one pixel lost at most 1.3% of its ink in all.
- **The checker can recommend a field that has lost a hairline.** `M0 0H100V50H0ZM50.06 50h.04v40h-.04z` gets size 12 at a tolerance of 1%, without its tail of 40 units.
- **Straight parts that are a rounding error apart can show a seam.** `M0 0H49.9999V100H0ZM50.0001 0H100V100H50.0001Z` has none at size 20, and an error of 2.6% at 21.
- **A damaged atlas can load.** With a texel in a symbol's middle set to 0, loading still succeeds.

### What else was tried
These went through a built caller, and were compared with separately written filling and distances. None gave a panic or broke a rule.
- 110,000 bakes of glyphs from seven DejaVu fonts, and 140,000 of lines, curves and arcs on coarse, turned and shifted grids, under both fill rules. They were searched for wrong borders, holes, specks and gaps in outlines.
- 60,000 shadows from saved and loaded atlases, against the moved symbol, enlarged and shrunken. At the very limit of the offset, a few lost the pixel or two that NOTES.md allows.
- Twelve plain icons with the longest shadow that README.md allows, at reaches of up to 126.
- 300 of the checker's measurements, against a search of every pixel. Also atlases that were cut short or had a byte changed, and odd SVG numbers, flags and arcs.
- Large shapes, such as a 177 by 177 QR code and 3,600 halftone dots. The dots took 13 s at size 512 with a reach of 32, and 71 s at 1,024 with a reach of 126. With reaches of up to 8, nothing took over 4 s.

The GLSL was read and not run. No case was found for the two limits of the rule on clear pixels, or for a tiny shape's blot.
