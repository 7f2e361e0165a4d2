import ./baking { bake, measured }
import ./clashes { mend_clashes }
import ./field { Length, Reach }
import ./shape { Shape }
import ./svg_path

// Returns the texels as they are before and after the shallows are deepened.
fn around_deepening(shape: Shape, size: Length, reach: Reach) -> (List<Texel>, List<Texel>) {
  field = bake(shape, size, reach)
  border = FieldBorder.new(shape, field.layout)
  lone = LoneCorners.new(border)
  var before = measured(border)
  lone.restore(edit before)
  mend_clashes(edit before, border, lone)

  inspector = Inspector.new(border)
  expect not inspector.shallows(before).is_empty() and inspector.shallows(field.texels).is_empty()
  (before, field.texels)
}

test "filling a plus sign's holes changes two texels in each arm, and no median" {
  plus = Shape.new(svg_path.parse("M40 0H60V40H100V60H60V100H40V60H0V40H40Z"))
  (before, after) = around_deepening(plus, 34, 4)
  expect List.filled_by(before.size, i => before[i] != after[i]).count(it => it) == 8
  expect before.map(texel => texel.median()) == after.map(texel => texel.median())
}

// Two dots in the corners give the shape a texel for each unit.
fn among_tips(tips: Str) -> Shape {
  Shape.new(svg_path.parse("M-12-12h1v1h-1ZM12 12h-1v-1h1Z{tips}"))
}

test "medians move where four miters meet, though no channels cross" {
  tips = "M1.07 1.07L7 2.7L2.7 7ZM-1.07 1.07L-7 2.7L-2.7 7ZM1.07-1.07L7-2.7L2.7-7ZM-1.07-1.07L-7-2.7L-2.7-7Z"
  (before, after) = around_deepening(among_tips(tips), 26, 0)
  expect before.map(texel => texel.median()) != after.map(texel => texel.median())
}

// The tips are hardly over three texels apart, and their sides' channels cross between them.
test "a hole between lone corners is filled by the channels that they don't need" {
  tips = "M-1.00527 1.53284L-2.503 7.3429L-6.7872 3.13575Z"
    + "M-1.01954-1.5187L-6.82541-3.03261L-2.53667-7.32372Z"
    + "M2.25613-1.23752L4.75773-6.69114L8.23343-1.75891Z"
    + "M2.37084 1.05612L8.35658 .6427L5.10952 6.39463Z"
  (before, after) = around_deepening(among_tips(tips), 30, 2)
  expect before.map(texel => texel.median()) == after.map(texel => texel.median())
}
