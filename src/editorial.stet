// The editor's decisions: which spellings share a headword, and which words are left out.
import ./spelling
import ./words

pub type Problem =
  | not_utf8
  | no_headword
  | not_one_word(Text)
  | two_headwords(spelling: Text, first: Text, second: Text)

Problem is Shown {
  fn text(self) -> Text {
    match self {
      :not_utf8 => "the text isn't UTF-8"
      :no_headword => "expected a headword, a colon and its other spellings"
      :not_one_word(item) => "\"{item}\" isn't one word"
      :two_headwords(spelling, first, second) =>
        "\"{spelling}\" can't be under both \"{first}\" and \"{second}\""
    }
  }
}

pub data BadLine { number: Int, problem: Problem }

pub type Editorial {
  headwords: Map<Text, Text> = Map(),  // by spelling, including each headword's own
  excluded: Set<Text> = Set(),         // headwords
}

pub fn Editorial.new() -> Editorial { Editorial {} }

// Reads a table whose lines are like "love: loue, luv".
pub fn Editorial.from_table(table: [u8]) -> Editorial {
  var editorial = Editorial()
  each_line(table, line => {
    (left, some(right)) = line.cut(':') else fail Problem.no_headword
    [headword] = spellings_in(left) else fail Problem.no_headword
    editorial.file_under(headword, headword)
    for variant in spellings_in(right) { editorial.file_under(variant, headword) }
  })

  editorial
}

// Since a headword is filed under itself, this also refuses a chain, such as "a: b" and "b: c".
fn Editorial.file_under(edit self, variant: Str, headword: Str) {
  first = @headwords.get_or_insert(variant, headword)
  if first != headword { fail Problem.two_headwords(variant, first, headword) }
}

// Reads a list of words to leave out. Each takes all of its equivalent spellings with it, since a
// list that lacked some of them would look complete.
pub fn Editorial.exclude(edit self, list: [u8]) {
  each_line(list, line => {
    for word in spellings_in(line) { @excluded.add(@headwords.get(word) else word) }
  })
}

// Returns the headword that a form is listed under, or none if it's left out.
pub fn Editorial.headword_of(self, form: Str) -> Text? {
  spelled = spelling.of(form)
  headword = @headwords.get(spelled) else spelled
  if @excluded.has(headword) { none } else { headword }
}

// A spelling that isn't mentioned is its own headword.
pub fn Editorial.mentions(self, spelled: Str) -> Bool {
  @headwords.has(spelled) or @excluded.has(spelled)
}

// Returns the spellings that are left out, so that counting can pass over them. They needn't be all
// the forms that are, since `headword_of` has the last word.
pub fn Editorial.excluded_spellings(self) -> List<Text> {
  var spellings = @excluded.keys()
  for variant, headword in @headwords {
    if variant != headword and @excluded.has(headword) { spellings.push(variant) }
  }

  spellings.filter(spelled => @headword_of(spelled) is none)
}

// Passes on each line that has more than a comment, which begins with #.
fn each_line(file: [u8], handle: fn(Str) fails Problem) {
  for index, bytes in (file.strip_prefix("\u{feff}") else file).lines() {
    line = bytes.utf8() else fail BadLine { number: index + 1, problem: :not_utf8 }
    content = line.cut('#').0
    if content.is_blank() { continue }
    handle(content) catch problem { fail BadLine { number: index + 1, problem } }
  }
}

// An item such as "to-day" could never match a word of the text, so it's refused.
fn spellings_in(items: Str) -> List<Text> {
  items.replace(",", " ").words().map(item => {
    if not words.is_one_word(item) { fail Problem.not_one_word(item) }
    spelling.of(item)
  })
}
