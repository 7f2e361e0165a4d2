// The bytes that an atlas is saved as, which README.md describes.
//
// Each part has a spec function that gives its bytes. Its writer claims to append those, and its
// reader claims that if they come next, it returns the same value and moves past them.
import cursor { Cursor }
import vectors { vec2 }
import ./curves { Point }
import ./field { Layout, Length, Place, Reach, are_bytes_of, texels_of }
import ./packing { AtlasCell }
import ./texture { Texture }

const signature = "SCA1"

// All that an atlas holds. Its entries are in the order that the symbols were given.
pub data Contents { texture: Texture, reach: Reach, texel_size: F64, entries: List<Entry> }

// `origin` is the top left corner of the symbol's field, in its shape's coordinates.
pub data Entry { name: Text, cell: AtlasCell, origin: Point }
  where 0 <= cell.left < 16_384, 0 <= cell.top < 16_384

pub fn Contents.names(self) -> List<Text> { @entries.map(entry => entry.name) }

pub fn Contents.cells(self) -> List<AtlasCell> { @entries.map(entry => entry.cell) }

pub fn Contents.layout_of(self, entry: Entry) -> Layout {
  Layout {
    width: entry.cell.width,
    height: entry.cell.height,
    reach: @reach,
    origin: entry.origin,
    texel_size: @texel_size,
  }
}

pub type LoadError =
  | not_an_atlas
  | cut_short
  | runs_on
  | out_of_range
  | invalid_name
  | repeated_name(Text)
  | not_separated

pub LoadError is Shown {
  fn text(self) -> Text {
    match self {
      :not_an_atlas => "the bytes don't start as a saved atlas does"
      :cut_short => "the bytes end before the atlas does"
      :runs_on => "there are more bytes after the atlas"
      :out_of_range => "a size, a place or the reach is beyond what an atlas can have"
      :invalid_name => "a name isn't UTF-8"
      :repeated_name(name) => "more than one symbol is named \"{name}\""
      :not_separated => "the cells aren't separated by blank texels"
    }
  }
}

// Whether the bytes are those that the contents are saved as.
pub spec fn spells(bytes: [u8], contents: Contents) -> Bool {
  head = header_bytes(contents) + entries_bytes(contents.entries)
  bytes.starts_with(head) and are_bytes_of(bytes[head.size..], contents.texture.texels)
}

spec fn header_bytes(contents: Contents) -> List<u8> {
  signature.bytes
    + big_endian_bytes(contents.texture.width, 2)
    + big_endian_bytes(contents.texture.height, 2)
    + big_endian_bytes(contents.reach, 2)
    + float_bytes(contents.texel_size)
}

spec fn float_bytes(number: F64) -> List<u8> { big_endian_bytes(Int(number.bits()), 8) }

pub fn encode(contents: Contents) -> List<u8> {
  claim spells(result, contents)

  var out = List<u8>()
  out.extend(signature)
  out.put_be16(u16(contents.texture.width))
  out.put_be16(u16(contents.texture.height))
  out.put_be16(u16(contents.reach))
  out.put_be64(contents.texel_size.bits())
  put_entries(edit out, contents.entries)
  out.extend(contents.texture.rgb())
  out
}

// It's left to the caller to check the names and the cells against each other.
pub fn decode(bytes: [u8]) -> Contents fails LoadError {
  claim every contents: Contents {
    if spells(bytes, contents) { succeeds and identical(result, contents) }
  }

  var input = cursor.new(bytes)
  read_contents(edit input) catch cursor.Error(_) { fail :cut_short }
}

fn read_contents(edit input: Cursor) -> Contents {
  claim every contents: Contents {
    if spells(old input.rest, contents) { succeeds and identical(result, contents) }
  }

  if input.bytes(signature.size) != signature.bytes { fail LoadError.not_an_atlas }
  width = read_length(edit input)
  height = read_length(edit input)
  reach = Reach.of(input.be16()) else fail LoadError.out_of_range
  texel_size = F64.from_bits(input.be64())
  entries = read_entries(edit input)
  rgb = input.bytes(3 * width * height)
  if not input.is_at_end() { fail LoadError.runs_on }
  Contents {
    texture: Texture { width, height, texels: texels_of(rgb) },
    reach,
    texel_size,
    entries,
  }
}

spec fn entries_bytes(entries: [Entry]) -> List<u8> {
  big_endian_bytes(entries.size, 8) + entries.flat_map(entry_bytes)
}

fn put_entries(edit out: List<u8>, entries: [Entry]) {
  claim out == old out + entries_bytes(entries)

  out.put_be64(u64(entries.size))
  for i, entry in entries {
    invariant out
      == old out + big_endian_bytes(entries.size, 8) + entries[..i].flat_map(entry_bytes)

    put_entry(edit out, entry)
  }
}

// The count isn't trusted, so the list only grows as entries are read.
fn read_entries(edit input: Cursor) -> List<Entry> {
  claim every entries: List<Entry> {
    if (old input.rest).starts_with(entries_bytes(entries)) {
      succeeds
        and identical(result, entries)
        and old input.rest == entries_bytes(entries) + input.rest
    }
  }

  count = read_count(edit input)
  var found = List<Entry>()
  for i in 0..count {
    invariant every entries: List<Entry> {
      if (old input.rest).starts_with(entries_bytes(entries)) {
        count == entries.size
          and identical(found, entries[..i])
          and old input.rest
            == big_endian_bytes(count, 8) + entries[..i].flat_map(entry_bytes) + input.rest
      }
    }

    found.push(read_entry(edit input))
  }

  found
}

spec fn entry_bytes(entry: Entry) -> List<u8> {
  big_endian_bytes(entry.cell.left, 2)
    + big_endian_bytes(entry.cell.top, 2)
    + big_endian_bytes(entry.cell.width, 2)
    + big_endian_bytes(entry.cell.height, 2)
    + float_bytes(entry.origin.x)
    + float_bytes(entry.origin.y)
    + big_endian_bytes(entry.name.size, 8)
    + entry.name.bytes
}

fn put_entry(edit out: List<u8>, entry: Entry) {
  claim out == old out + entry_bytes(entry)

  out.put_be16(u16(entry.cell.left))
  out.put_be16(u16(entry.cell.top))
  out.put_be16(u16(entry.cell.width))
  out.put_be16(u16(entry.cell.height))
  out.put_be64(entry.origin.x.bits())
  out.put_be64(entry.origin.y.bits())
  out.put_be64(u64(entry.name.size))
  out.extend(entry.name)
}

fn read_entry(edit input: Cursor) -> Entry {
  claim every entry: Entry {
    if (old input.rest).starts_with(entry_bytes(entry)) {
      succeeds and identical(result, entry) and old input.rest == entry_bytes(entry) + input.rest
    }
  }

  left = read_place(edit input)
  top = read_place(edit input)
  width = read_length(edit input)
  height = read_length(edit input)
  x = F64.from_bits(input.be64())
  y = F64.from_bits(input.be64())
  name_size = read_count(edit input)
  name = input.bytes(name_size).utf8() else fail LoadError.invalid_name
  Entry { name, cell: AtlasCell { left, top, width, height }, origin: vec2(x, y) }
}

fn read_place(edit input: Cursor) -> Place {
  Place.of(input.be16()) else fail LoadError.out_of_range
}

fn read_length(edit input: Cursor) -> Length {
  Length.of(input.be16()) else fail LoadError.out_of_range
}

fn read_count(edit input: Cursor) -> Size { Size.of(input.be64()) else fail LoadError.cut_short }
