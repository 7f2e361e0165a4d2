import sharpcorners {
  AtlasReport, Length, NamedShape, Outline, Shape, TooSmall, bake_atlas, check_atlas_sizes,
  check_sizes,
}
import vectors { vec2 }
import ../core/samples { polar, rectangle }
import ./symbols { Sketches, block, dot, known, named, shapes_of, slab, star }

fn ring() -> NamedShape { named("ring", "M0 0H256V256H0ZM96 96V160H160V96Z") }

fn recommended_size(report: AtlasReport) -> Int? {
  report.recommended.map(trial => Int(trial.size))
}

// The errors of the symbol at one position are these percentages, to within 0.2.
fn expect_errors(report: AtlasReport, position: Size, percentages: [F64]) {
  expect report.trials.size == percentages.size
  for i, trial in report.trials {
    percent = trial.measurements[position].error * 100.0
    expect percent == percentages[i] or percent.is_near(percentages[i], 0.2)
  }
}

test "one symbol is checked just as it is alone" {
  sizes: List<Length> = [12, 16, 20, 24, 32]
  report = check_atlas_sizes([star()], sizes, 128, 0.01, reach: 3)
  alone = check_sizes(star().shape, sizes, 0.01, reach: 3).trials
  expect report.trials.map(trial => known(trial.atlas, "star").field)
    == alone.map(trial => trial.field)
  expect report.trials.flat_map(trial => trial.measurements)
    == alone.map(trial => trial.measurement)
  expect report.recommended is some(best)
    and (best.size, best.atlas.texture().width, best.atlas.texture().height) == (20, 128, 22)
}

test "a size's error is its worst symbol's, and the first of those that tie is named" {
  report = check_atlas_sizes([slab(), ring()], [6, 10, 14, 18, 22, 34], 128, 0.01)
  expect report.trials.all(trial => trial.measurements[0].error == 0.0)
  expect_errors(report, 1, [F64.infinity(), 10.4, 1.7, 6.2, 0.0, 0.0])
  for i, side in [3, 4, 5, 6, 7, 10] {
    trial = report.trials[i]
    layout = known(trial.atlas, "ring").field.layout
    expect (layout.width, layout.height) == (side, side)
    expect trial.error == trial.measurements[1].error
  }

  expect report.trials.map(trial => trial.worst) == ["ring", "ring", "ring", "ring", "slab", "slab"]
  expect recommended_size(report) == 22
}

test "the smallest size that every symbol meets is recommended, though a larger one may fail" {
  symbols = [slab(), ring()]
  expect recommended_size(check_atlas_sizes(symbols, [6, 10, 14, 18, 22, 34], 128, 0.02)) == 14
  expect recommended_size(check_atlas_sizes(symbols, [6, 10, 18], 128, 0.01)) is none
}

test "errors are fractions of the span, and not of each symbol's own size" {
  disc = named("disc", "M0 128A128 128 0 0 1 256 128A128 128 0 0 1 0 128Z")
  report = check_atlas_sizes([slab(), disc], [22, 10, 14], 128, 0.01)
  expect_errors(report, 1, [0.3, 2.1, 0.7])
  expect recommended_size(report) == 14
}

test "one blank symbol only meets an infinite tolerance" {
  expect recommended_size(check_atlas_sizes([ring(), slab()], [6], 128, F64.max_value())) is none
  expect recommended_size(check_atlas_sizes([ring(), slab()], [6], 128, F64.infinity())) == 6
}

test "a tolerance that's just met is enough, and one that's just missed isn't" {
  symbols = [dot(), star()]
  error = check_atlas_sizes(symbols, [12], 128, 1.0, enlarged_size: 64).trials[0].error
  expect recommended_size(check_atlas_sizes(symbols, [12], 128, error, enlarged_size: 64)) == 12
  expect recommended_size(
    check_atlas_sizes(symbols, [12], 128, error.nextafter(0.0), enlarged_size: 64)
  ) is none
}

expect check_atlas_sizes([block()], [14, 4], 128, 0.01, reach: 1) fails :too_small(TooSmall {
  least_size: 5,
})

expect check_atlas_sizes([block()], [14, 127, 2], 128, 0.01) fails :too_wide("block")
expect check_atlas_sizes([], [14], 128, 0.01) fails :no_symbols
expect recommended_size(check_atlas_sizes([block()], [], 128, 0.01)) is none

type Hundredths = Int where -2000 <= it <= 2000
type TenthsOfDegree = Int where 0 <= it <= 1800

// The span is 1,000, and the gap is a hair over 1 by 10, near the middle of a square of 500. It's
// too far from the centers of that square's four inner texels to show.
test "the default enlargement sees a gap of a thousandth of the span, in a shorter symbol" (
  place: (Hundredths, Hundredths),
  slope: TenthsOfDegree,
) {
  from_middle = vec2(F64(place.0), F64(place.1)) / 100.0
  (center, angle) = (vec2(250.0, 250.0) + from_middle, (F64(slope) / 10.0).to_radians())
  (along, across) = (polar(angle, 5.001), polar(angle + 90.0.to_radians(), 0.501))
  gap = Outline.polygon([
    center - along - across,
    center + along - across,
    center + along + across,
    center - along + across,
  ])
  slit = NamedShape {
    name: "slit",
    shape: Shape.new([rectangle(0.0, 0.0, 500.0, 500.0), gap], :even_odd),
  }

  trial = check_atlas_sizes([named("rule", "M0 0H1000V250H0Z"), slit], [6], 128, 0.01).trials[0]
  expect trial.worst == "slit"
  expect (trial.error * 1000.0).is_near(250.0 - from_middle.max_abs_component(), 7.0)
}

type SmallSize = Int where 3 <= it <= 12
type Percent = Int where 0 <= it <= 50

test "the first size in order at which no symbol exceeds the tolerance is recommended" (
  sketches: Sketches,
  sizes: [SmallSize; 3],
  percent: Percent,
) {
  symbols = shapes_of(sketches)
  if symbols.is_empty() { return }
  tolerance = F64(percent) / 100.0
  report = check_atlas_sizes(symbols, sizes.map(size => Length(size)), 30, tolerance, 0, 24)
  for i, trial in report.trials {
    expect trial.size == sizes[i]
      and trial.atlas.texture() == bake_atlas(symbols, sizes[i], 30).texture()

    errors = trial.measurements.map(each => each.error)
    expect errors.size == symbols.size and errors.all(error => error <= trial.error)
    expect errors.find(trial.error) == trial.atlas.names().find(trial.worst)
  }

  expect recommended_size(report)
    == report.trials.filter(trial => trial.error <= tolerance).map(trial => Int(trial.size)).min()
}
