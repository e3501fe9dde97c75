// The editor's decisions: which spellings share a headword, and which words are left out.
import ./editors_file
import ./lexicon { Form, Lexicon }
import ./spelling
import ./words

pub type Problem =
  | no_headword
  | not_one_word(Text)
  | two_headwords(spelling: Text, first: Text, second: Text)

pub Problem is Shown {
  fn text(self) -> Text {
    match self {
      :no_headword => "expected a headword, a colon and its other spellings"
      :not_one_word(item) => "\"{item}\" isn't one word"
      :two_headwords(spelling, first, second) =>
        "\"{spelling}\" can't be under both \"{first}\" and \"{second}\""
    }
  }
}

pub type Editorial {
  // Every spelling that the editor mentions, including each headword's own.
  spellings: Lexicon = Lexicon(),

  // These are by the number of a spelling. Only a headword is marked as excluded.
  headwords: List<Form> = [lexicon.left_out],
  is_excluded: List<Bool> = [false],
}

pub fn Editorial.new() -> Editorial { Editorial {} }

fn Editorial.text_of(self, spelled: Form) -> Str {
  @spellings.forms.at(spelled).utf8() else panic("every spelling was a Str")
}

// Returns the headword of a spelling. One that's new is put under `headword`, or else under itself.
fn Editorial.mention(edit self, spelled: Str, headword: Form? = none) -> Form {
  number = @spellings.add_word(spelled)
  if number == @headwords.size {
    @headwords.push(headword else number)
    @is_excluded.push(false)
  }

  @headwords[number]
}

// Reads a table whose lines are like "love: loue, luv".
pub fn Editorial.from_table(table: [u8]) -> Editorial {
  var editorial = Editorial()
  editors_file.each_line(table, line => {
    (left, some(right)) = line.cut(':') else fail Problem.no_headword
    [headword] = spellings_in(left, commas_and_spaces) else fail Problem.no_headword
    editorial.file_under(headword, headword)
    for variant in spellings_in(right, commas) { editorial.file_under(variant, headword) }
  })

  editorial
}

// Since a headword is filed under itself, this also refuses a chain, such as "a: b" and "b: c".
fn Editorial.file_under(edit self, variant: Str, headword: Str) {
  first = @text_of(@mention(variant, @spellings.find_word(headword)))
  if first != headword { fail Problem.two_headwords(variant, first, headword) }
}

// Reads a list of words to leave out. Each takes all of its equivalent spellings with it, since a
// list that lacked some of them would look complete.
pub fn Editorial.exclude(edit self, list: [u8]) {
  editors_file.each_line(list, line => {
    for word in spellings_in(line, commas_and_spaces) {
      headword = @mention(word)
      @is_excluded[headword] = true
    }
  })
}

// Returns the headword that a form is listed under, or none if it's left out.
pub fn Editorial.headword_of(self, form: Str) -> Text? {
  spelled = spelling.of(form)
  number = @spellings.find_word(spelled) else return spelled
  headword = @headwords[number]
  if @is_excluded[headword] { none } else { @text_of(headword) }
}

// A spelling that isn't mentioned is its own headword.
pub fn Editorial.mentions(self, spelled: Str) -> Bool { @spellings.find_word(spelled) is not none }

// Returns the spellings that are left out, so that counting can pass over them. They needn't be all
// the forms that are, since `headword_of` has the last word.
pub fn Editorial.excluded_spellings(self) -> List<Text> {
  var spellings = List<Text>()
  for number, headword in @headwords {
    if @is_excluded[headword] { spellings.push(@text_of(Form(number))) }
  }

  spellings.filter(spelled => @headword_of(spelled) is none)
}

const commas = ascii_set(",")
const commas_and_spaces = ascii_set_where(byte => byte == ',' or byte.is_space())

// An item may have spacing around it, or be empty.
fn spellings_in(items: Str, separators: AsciiSet) -> List<Text> {
  var spellings = List<Text>()
  for spaced in items.split_in(separators) {
    item = spaced.trim()
    if not item.is_empty() { spellings.push(spelling_of(item)) }
  }

  spellings
}

// An item such as "to-day" or "my selfe" could never match a word of the text, so it's refused.
fn spelling_of(item: Str) -> Text {
  if not words.is_one_word(item) { fail Problem.not_one_word(item) }
  spelling.of(item)
}
