// The whole edition in a scratch file, as a 32-bit code for each word and each break.
//
// The second pass reads this and not the volumes. So no word is scanned or looked up twice, a
// volume can be a pipe, and the passes can't disagree because a volume changed between them.
import io
import ./places { Break }
import ./scratch
import ./tally { Form }

const code_bytes = 4

// A break's code is its position among the kinds of break, and the forms' codes follow those.
const first_form_code = u32(Break.all.size)

pub type Entry = word(Form) | start_of(Break)

pub type Transcript { file: io.File, size: Size = 0, pending: List<u8> = [] }

pub fn Transcript.new(take file: io.File) -> Transcript { Transcript { file } }

pub inline fn Transcript.add_words(edit self, forms: [Form]) {
  for form in forms { @pending.put_le32(first_form_code + form) }
}

pub inline fn Transcript.add_break(edit self, kind: Break) { @pending.put_le32(u32(Int(kind))) }

pub fn Transcript.flush(edit self) {
  @file.write_at(@size, @pending)
  @size += @pending.size
  @pending.clear()
}

pub inline fn Transcript.replay<E>(self, visit: fn(Entry) fails E) {
  require @pending.is_empty()

  scratch.each_piece(@file, 0, @size, piece => {
    for index in 0..piece.size / code_bytes {
      code = piece.load_le32(index * code_bytes)
      if code >= first_form_code {
        visit(:word(code - first_form_code))
      } else {
        visit(:start_of(Break.all[code]))
      }
    }
  })
}
