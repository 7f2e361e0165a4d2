// The bytes that an atlas is saved as, which README.md describes.
import cursor { Cursor }
import vectors { vec2 }
import ./curves { Point }
import ./field { Length, Place, Reach, are_bytes_of, texels_of }
import ./packing { Cell }
import ./texture { Texture }

const signature = "SCA1"

// All that an atlas holds. Its entries are in the order that the symbols were given.
pub data Contents { texture: Texture, reach: Reach, texel_size: F64, entries: List<Entry> }

// `origin` is the top left corner of the symbol's field, in its shape's coordinates.
pub data Entry { name: Text, cell: Cell, origin: Point }
  where 0 <= cell.left < 16_384, 0 <= cell.top < 16_384

pub fn Contents.names(self) -> List<Text> { @entries.map(entry => entry.name) }

pub fn Contents.cells(self) -> List<Cell> { @entries.map(entry => entry.cell) }

pub type LoadError =
  | not_an_atlas
  | cut_short
  | runs_on
  | out_of_range
  | invalid_name
  | repeated_name(Text)
  | not_separated

pub LoadError is Shown {
  fn text(self) -> Text {
    match self {
      :not_an_atlas => "the bytes don't start as a saved atlas does"
      :cut_short => "the bytes end before the atlas does"
      :runs_on => "there are more bytes after the atlas"
      :out_of_range => "a size, a place or the reach is beyond what an atlas can have"
      :invalid_name => "a name isn't UTF-8"
      :repeated_name(name) => "more than one symbol is named \"{name}\""
      :not_separated => "the cells aren't separated by blank texels"
    }
  }
}

pub fn encode(contents: Contents) -> List<u8> {
  var out = List<u8>()
  out.extend(signature)
  out.put_be16(u16(contents.texture.width))
  out.put_be16(u16(contents.texture.height))
  out.put_be16(u16(contents.reach))
  out.put_be64(contents.texel_size.bits())
  put_entries(edit out, contents.entries)
  out.extend(contents.texture.rgb())
  out
}

// It's left to the caller to check the names and the cells against each other.
pub fn decode(bytes: [u8]) -> Contents fails LoadError {
  var input = cursor.new(bytes)
  read_contents(edit input) catch cursor.Error(_) { fail :cut_short }
}

fn read_contents(edit input: Cursor) -> Contents {
  if input.bytes(signature.size) != signature.bytes { fail LoadError.not_an_atlas }
  width = read_length(edit input)
  height = read_length(edit input)
  reach = Reach.of(input.be16()) else fail LoadError.out_of_range
  texel_size = F64.from_bits(input.be64())
  entries = read_entries(edit input)
  rgb = input.bytes(3 * width * height)
  if not input.is_at_end() { fail LoadError.runs_on }
  Contents {
    texture: Texture { width, height, texels: texels_of(rgb) },
    reach,
    texel_size,
    entries,
  }
}

fn put_entries(edit out: List<u8>, entries: [Entry]) {
  out.put_be64(u64(entries.size))
  for entry in entries { put_entry(edit out, entry) }
}

// The count isn't trusted, so the list only grows as entries are read.
fn read_entries(edit input: Cursor) -> List<Entry> {
  count = read_count(edit input)
  var found = List<Entry>()
  for _ in 0..count { found.push(read_entry(edit input)) }
  found
}

fn put_entry(edit out: List<u8>, entry: Entry) {
  out.put_be16(u16(entry.cell.left))
  out.put_be16(u16(entry.cell.top))
  out.put_be16(u16(entry.cell.width))
  out.put_be16(u16(entry.cell.height))
  out.put_be64(entry.origin.x.bits())
  out.put_be64(entry.origin.y.bits())
  out.put_be64(u64(entry.name.size))
  out.extend(entry.name)
}

fn read_entry(edit input: Cursor) -> Entry {
  left = read_place(edit input)
  top = read_place(edit input)
  width = read_length(edit input)
  height = read_length(edit input)
  x = F64.from_bits(input.be64())
  y = F64.from_bits(input.be64())
  name_size = read_count(edit input)
  name = input.bytes(name_size).utf8() else fail LoadError.invalid_name
  Entry { name, cell: Cell { left, top, width, height }, origin: vec2(x, y) }
}

fn read_place(edit input: Cursor) -> Place {
  Place.of(input.be16()) else fail LoadError.out_of_range
}

fn read_length(edit input: Cursor) -> Length {
  Length.of(input.be16()) else fail LoadError.out_of_range
}

fn read_count(edit input: Cursor) -> Size { Size.of(input.be64()) else fail LoadError.cut_short }
