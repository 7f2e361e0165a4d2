// Reads the `d` attribute of an SVG path, which is how most icons and glyphs are passed around.
import math { pi, tau }
import scan { ParseError, Scanner }
import vectors { vec2 }
import ./curves { Outline, Point, Step }

const separators = ascii_set(" \t\r\n,")
const digits = ascii_set("0123456789")
const commands = ascii_set("MmLlHhVvQqTtCcSsAaZz")

type Reader {
  scanner: Scanner,
  finished: List<Outline> = [],
  outline: Outline = Outline { start: vec2(0.0, 0.0), steps: [] },
  at: Point = vec2(0.0, 0.0),
  // The command before this one in lower case, and its last control point, which S and T mirror.
  previous: u8 = 'm',
  control: Point = vec2(0.0, 0.0),
}

// Returns an outline for each subpath. One that has no Z is closed anyway, as when SVG fills it.
pub fn parse(path: Str) -> List<Outline> fails ParseError {
  var reader = Reader { scanner: scan.new(path) }
  if reader.peek() is some(first) and first.lower_ascii() != 'm' {
    fail reader.scanner.error("a path has to start with M or m")
  }

  var command: u8 = 'M'
  while reader.peek() is some(next) {
    decreases reader.scanner.remaining()

    if commands.has(next) {
      command = next
      _ = reader.scanner.next()
    } else if next.is_letter() or command is 'Z' | 'z' {
      fail reader.scanner.error("expected a path command")
    }

    reader.follow(command)

    // More numbers repeat a command, except that those after a move are lines.
    if command == 'M' { command = 'L' }
    if command == 'm' { command = 'l' }
  }

  reader.move_to(reader.at)
  reader.finished
}

fn Reader.follow(edit self, command: u8) {
  claim @scanner.remaining() <= old @scanner.remaining()
  claim if succeeds and command is not 'Z' | 'z' { @scanner.remaining() < old @scanner.remaining() }

  kind = command.lower_ascii()
  base = if command == kind { @at } else { vec2(0.0, 0.0) }
  match kind {
    'm' => @move_to(base + @point())
    'z' => @move_to(@outline.start)
    'l' => @add(:line(base + @point()))
    'h' => @add(:line(vec2(base.x + @number(), @at.y)))
    'v' => @add(:line(vec2(@at.x, base.y + @number())))
    'q' | 't' => {
      @control = if kind == 'q' { base + @point() } else { @mirrored(@previous is 'q' | 't') }
      to = base + @point()
      @add(:quadratic(@control, to))
    }
    'c' | 's' => {
      first = if kind == 'c' { base + @point() } else { @mirrored(@previous is 'c' | 's') }
      @control = base + @point()
      to = base + @point()
      @add(:cubic(first, @control, to))
    }
    'a' => {
      arc = Arc {
        radii: @point().abs(),
        rotation: @number().to_radians(),
        is_large: @flag(),
        is_clockwise: @flag(),
        to: base + @point(),
      }

      for step in arc.steps_from(@at) { @add(step) }
    }
    else => panic("every letter in `commands` has an arm")
  }

  @previous = kind
}

fn Reader.mirrored(self, has_control: Bool) -> Point {
  if has_control { @at + (@at - @control) } else { @at }
}

fn Reader.move_to(edit self, start: Point) {
  outline = replace(edit @outline, Outline { start, steps: [] })
  if not outline.steps.is_empty() { @finished.push(outline) }
  @at = start
}

fn Reader.add(edit self, step: Step) {
  @outline.steps.push(step)
  @at = match step {
    :line(to) | :quadratic(_, to) | :cubic(_, _, to) => to
  }
}

fn Reader.peek(edit self) -> u8? {
  claim @scanner.remaining() <= old @scanner.remaining()
  claim result is none or @scanner.remaining() > 0

  @scanner.skip_while(separators)
  @scanner.peek_byte()
}

fn Reader.point(edit self) -> Point {
  claim @scanner.remaining() <= old @scanner.remaining()
  claim if succeeds { @scanner.remaining() < old @scanner.remaining() }

  vec2(@number(), @number())
}

// Numbers needn't be separated where that's unambiguous, so "1.5.5-2" is three of them.
fn Reader.number(edit self) -> F64 {
  claim @scanner.remaining() <= old @scanner.remaining()
  claim if succeeds { @scanner.remaining() < old @scanner.remaining() }

  @scanner.skip_while(separators)
  start = @scanner.offset()
  @skip_signed_digits()
  if @scanner.eat(".") { @scanner.skip_while(digits) }
  if @scanner.eat("e") or @scanner.eat("E") { @skip_signed_digits() }
  parsed = if @scanner.offset() > start { @scanner.text_since(start).to_float() } else { none }
  if parsed is some(number) and number.is_finite() { return number }
  fail @scanner.error_at(start, "expected a number")
}

fn Reader.skip_signed_digits(edit self) {
  claim @scanner.remaining() <= old @scanner.remaining()

  _ = @scanner.eat("-") or @scanner.eat("+")
  @scanner.skip_while(digits)
}

fn Reader.flag(edit self) -> Bool {
  claim @scanner.remaining() <= old @scanner.remaining()

  @scanner.skip_while(separators)
  if @scanner.eat("1") { return true }
  if @scanner.eat("0") { return false }
  fail @scanner.error("expected 0 or 1")
}

type Arc { radii: Point, rotation: F64, is_large: Bool, is_clockwise: Bool, to: Point }

// Follows the arc in cubics of at most 45 degrees, which are off by under 5 millionths of its
// radius.
fn Arc.steps_from(self, from: Point) -> List<Step> {
  if from == @to { return [] }
  if @radii.x == 0.0 or @radii.y == 0.0 { return [:line(@to)] }

  // The work is done where the ellipse is a unit circle. Radii that are too short to reach grow.
  axis = direction(@rotation)
  asked_half = ((@to - from) / 2.0).rotate(vec2(axis.x, -axis.y)) / @radii
  growth = max(asked_half.x.hypot(asked_half.y), 1.0)
  (half, radii) = (asked_half / growth, @radii * growth)

  short_way = 2.0 * min(half.length(), 1.0).asin()
  turn = (if @is_large { tau - short_way } else { short_way })
    * if @is_clockwise { 1.0 } else { -1.0 }
  first_heading = half.y.atan2(half.x) - turn / 2.0

  // Numbers that overflowed give no count. The NaN then makes Shape.new refuse the outline.
  count = (turn.abs() / (pi / 4.0)).ceil().to_int(0, 8) else return [:line(half * F64.nan())]
  if count == 0 { return [:line(@to)] }

  angle = turn / F64(count)
  (handle, chord) = (4.0 / 3.0 * (angle.abs() / 4.0).tan(), 2.0 * (angle.abs() / 2.0).sin())
  var steps = List<Step>(), at = from
  for i in 0..count {
    along = [0.0, 0.5, 1.0].map(part => {
      (direction(first_heading + (F64(i) + part) * angle) * radii).rotate(axis)
    })

    end = if i == count - 1 { @to } else { at + along[1] * chord }
    steps.push(:cubic(at + along[0] * handle, end - along[2] * handle, end))
    at = end
  }

  steps
}

fn direction(angle: F64) -> Point { vec2(angle.cos(), angle.sin()) }
