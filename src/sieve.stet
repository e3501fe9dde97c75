// Tells the words that are known to be left out by their forms alone, so that they needn't be
// counted. They're put in the lexicon before any text is read, and so have its first forms.
import ./lexicon { Form, Lexicon }

pub type Sieve { first_included: Size }

pub const keeping_all = Sieve { first_included: 0 }

// The lexicon mustn't have any other word yet.
pub fn Sieve.new(edit known: Lexicon, leaving_out: [Text]) -> Sieve {
  for word in leaving_out { _ = known.add_word(word) }
  Sieve { first_included: known.forms.count() }
}

pub inline fn Sieve.keeps(self, form: Form) -> Bool { form >= @first_included }

test "only the words that are left out are sifted out, however long they are" {
  var known = Lexicon()
  sieve = Sieve(edit known, ["a", "honorificabilitudinitatibus"])
  forms = ["a", "b", "honorificabilitudinitatibus"].map(word => known.add_word(word))
  expect forms == [1, 3, 2] and forms.map(form => sieve.keeps(form)) == [false, true, false]
  expect forms.all(form => keeping_all.keeps(form))
}
