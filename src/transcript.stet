// Words and breaks in a scratch file, as a passage for each stretch. It has two uses.
//
// Each core's ledger transcribes its volumes, and the second pass replays that and not the volumes.
// So no word is scanned or looked up twice, a volume can be a pipe, and the passes can't disagree
// because a volume changed between them.
//
// With a map, the trimmer holds each page in a transcript of its own, which has no volumes, and
// drains it when the page ends.
import io
import ./breaks { Breaks }
import ./lexicon { Form }
import ./packing
import ./scratch

// A passage has a header, two bytes for each page end, and then a code for each word. A code is the
// word's form, above the number of breaks that come before it in the passage.
const header_bytes = 8

pub data Header {
  begins_volume: Bool,
  word_count: u16,
  break_count: u16,
  page_count: u16,
  is_wide: Bool,
}

fn Header.read(bytes: [u8]) -> Header {
  Header {
    begins_volume: bytes[0] == 1,
    is_wide: bytes[1] == 1,
    word_count: bytes.load_le16(2),
    break_count: bytes.load_le16(4),
    page_count: bytes.load_le16(6),
  }
}

fn Header.write(self, edit bytes: [u8]) {
  bytes[0] = u8(Int(@begins_volume))
  bytes[1] = u8(Int(@is_wide))
  bytes.store_le16(2, @word_count)
  bytes.store_le16(4, @break_count)
  bytes.store_le16(6, @page_count)
}

type LineBits = Int where 0 <= it <= 16

fn line_bits(break_count: Size) -> LineBits { u16(break_count).bit_width() }
fn Header.codes_start(self) -> Size { header_bytes + 2 * Int(@page_count) }

fn Header.end(self) -> Size {
  @codes_start() + Int(@word_count) * if @is_wide { 8 } else { 4 }
}

pub type Transcript {
  volumes: List<Size> = [],     // the index of each volume that it has
  begins_volume: Bool = false,  // whether the next passage does
  pub readonly size: Size = 0,

  // The bytes `..pending` of the buffer are waiting to be written.
  buffer: List<u8> = [],
  pending: Size = 0,
}

pub fn Transcript.new() -> Transcript { Transcript {} }

// Every volume has at least one passage, even if it's empty.
pub fn Transcript.begin_volume(edit self, index: Size) {
  require not @begins_volume

  @volumes.push(index)
  @begins_volume = true
}

// Adds a passage. Its forms are below `form_count`, and `lines` has the number of breaks before
// each.
pub simd fn Transcript.add(
  edit self,
  file: io.File,
  breaks: Breaks,
  forms: [Form],
  lines: [u32],
  form_count: Size,
) {
  require lines.size == forms.size

  bits = line_bits(breaks.count)
  header = Header {
    begins_volume: replace(edit @begins_volume, false),
    word_count: u16(forms.size),
    break_count: u16(breaks.count),
    page_count: u16(breaks.page_ends.size),
    is_wide: form_count > 1 << (32 - bits),
  }

  @buffer.grow_to(@pending + header.end(), 0)
  edit passage = @buffer[@pending..@pending + header.end()]
  header.write(edit passage)
  for i, page_end in breaks.page_ends { passage.store_le16(header_bytes + 2 * i, u16(page_end)) }
  edit codes = passage[header.codes_start()..]
  if header.is_wide {
    for i, form in forms { codes.store_le64(8 * i, (u64(form) << bits) | lines[i]) }
  } else {
    edit narrow = codes[..4 * forms.size]
    for i, form in forms { narrow.store_le32(4 * i, (form << bits) | lines[i]) }
  }

  @pending += header.end()
  if @pending >= scratch.piece_bytes { @write(file, @pending.round_down(scratch.piece_bytes)) }
}

pub fn Transcript.flush(edit self, file: io.File) {
  @write(file, @pending)
  @buffer = []
}

// Whole pieces are the quickest for the system to store.
fn Transcript.write(edit self, file: io.File, size: Size) {
  file.write_at(@size, @buffer[..size])
  @size += size
  @pending -= size
  @buffer.copy_items(size, 0, @pending)
}

pub type Passage {
  header: Header,
  pub readonly new_volume: Size?,  // the index of the volume that it begins
  pub readonly breaks: Breaks,
  codes: [u8],
  pub readonly end: Size,  // where it ends in the file
}

// Reads the passage that the bytes begin with, which is at `start` in the file.
inline fn Passage.read(bytes: [u8], start: Size, new_volume: Size?) -> Passage {
  header = Header.read(bytes)
  page_ends = bytes[header_bytes..header.codes_start()].load_le16s(number => Size(number))
  Passage {
    header,
    new_volume,
    breaks: Breaks { count: header.break_count, page_ends },
    codes: bytes[header.codes_start()..header.end()],
    end: start + header.end(),
  }
}

// How many words ahead of its turn a word's form is passed to `prepare`.
const lookahead = 16

// Visits each word's form, with the number of breaks before it. Most forms are passed to `prepare`
// a little earlier, so that it can prefetch what `visit` will need.
pub inline fn Passage.each_word<E>(self, prepare: fn(Form), visit: fn(Form, Size) fails E) {
  bits = line_bits(@breaks.count)
  if @header.is_wide {
    for i in 0..@codes.size / 8 {
      code = @codes.load_le64(8 * i)
      visit(Form(code >> bits), Size(packing.low_bits(code, bits)))
    }
  } else {
    count = @codes.size / 4
    for i in 0..count {
      if i + lookahead < count { prepare(@codes.load_le32(4 * (i + lookahead)) >> bits) }
      code = u64(@codes.load_le32(4 * i))
      visit(Form(code >> bits), Size(packing.low_bits(code, bits)))
    }
  }
}

pub inline fn Transcript.replay<E>(self, file: io.File, visit: fn(Passage) fails E) {
  require @pending == 0

  var reader = file.reader(0, @size), volumes_begun: Size = 0
  while reader.position() < @size {
    if reader.fill(header_bytes) < header_bytes { fail file.error(:changed) }
    header = Header.read(reader.buffered())
    if reader.fill(header.end()) < header.end() { fail file.error(:changed) }
    new_volume = if header.begins_volume { some(@volumes[volumes_begun]) } else { none }
    volumes_begun += Int(header.begins_volume)
    visit(Passage.read(reader.buffered(), reader.position(), new_volume))
    reader.skip(header.end())
  }
}

// Replays the passages, and then forgets them. If they all fit in the buffer, the file isn't used.
pub fn Transcript.drain<E>(edit self, file: io.File, visit: fn(Passage) fails E) {
  require @volumes.is_empty()

  if @size > 0 {
    @write(file, @pending)
    @replay(file, visit)
  }

  var at: Size = 0
  while at < @pending {
    passage = Passage.read(@buffer[at..@pending], at, none)
    visit(passage)
    at = passage.end
  }

  (@size, @pending) = (0, 0)
}
