// Gathers the counted forms under their headwords, in alphabetical order.
import ./editorial { Editorial }
import ./spelling
import ./strings { Strings }
import ./tally { Tally, Total }
import ./lexicon { Form, Forms }

// Headwords are numbered from 0, in alphabetical order.
pub type Headword = u32

pub data Vocabulary {
  headwords: Strings,
  totals: List<Total>,           // by headword
  headword_of: List<Headword?>,  // by form, and none if the form is left out
}

pub fn Vocabulary.of(
  take forms: Forms,
  take tallies: List<Tally>,
  editorial: Editorial,
) -> Vocabulary {
  form_count = forms.count()
  (keys, order) = sorted_forms(forms, editorial)

  // The forms of one headword have the same key, so they're now side by side.
  var headwords = Strings(), totals = List<Total>()
  var headword_of = List<Headword?>.filled(form_count, none)
  for position, form in order {
    if position == 0 or keys.at(form) != keys.at(order[position - 1]) {
      headwords.push(spelling.from_sort_key(keys.at(form)))
      totals.push(Total {})
    }

    headword = totals.size - 1
    for share in tallies { totals[headword] = totals[headword].plus(share.total(form)) }
    headword_of[form] = Headword(headword)
  }

  Vocabulary { headwords, totals, headword_of }
}

// Returns the sort key of each form's headword, and the included forms in the order of their keys.
// This is the program's only comparison sort, and it sees no occurrences.
fn sorted_forms(take forms: Forms, editorial: Editorial) -> (Strings, List<Form>) {
  var keys = Strings(), order = List<Form>()
  keys.push("")
  for form in 1..forms.count() {
    text = forms.at(Form(form)).utf8() else panic("the scanner only finds words that are UTF-8")
    if editorial.headword_of(text) is some(headword) {
      keys.push(spelling.sort_key(headword))
      order.push(Form(form))
    } else {
      keys.push("")
    }
  }

  order.sort_with((first, second) => keys.at(first).less(keys.at(second)))
  (keys, order)
}
