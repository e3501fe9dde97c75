// Helpers that draw editions, and make their concordances in a plain, slow way.
import ./harness { write_inputs }

// What the editor would say of each of these, given `sample_table` and with "the" left out.
pub table Word | form: Str      | headword: Str? {
  love         | "love"         | "love"
  loue         | "Loue"         | "love"
  lovers       | "lovers"       | "lovers"
  the          | "The"          | none
  ye           | "ye"           | none
  ardour       | "ardour"       | "zeal"
  oer          | "o’er"         | "over"
  elan         | "ÉLAN"         | "élan"
  long         | "Handkerchief" | "handkerchief"
}

pub const sample_table = "love: loue\nthe: ye\nzeal: ardour\nover: o'er"
pub const alphabetical = ["élan", "handkerchief", "love", "lovers", "over", "zeal"]

pub table Gap | text: Str {
  space       | " "
  dash        | "—"
  quote       | "’ "
  line        | "\n"
  crlf        | ".\r\n"
  page        | "\u{c}"
}

pub type Volume = List<(Word, Gap)>
pub type Edition = List<Volume> where 1 <= it.size <= 4
pub type SmallMemory = Int where 8 <= it <= 200

// Reads through the whole edition once for each headword.
pub fn plain_concordance(edition: [Volume]) -> Text {
  var output = ""
  for headword in alphabetical {
    var references = List<Text>()
    for index, volume in edition {
      var page = 1, line = 1
      for (word, gap) in volume {
        if word.headword == headword { references.push("{index + 1}.{page}.{line}") }
        if gap is :line | :crlf { line += 1 }
        if gap is :page { (page, line) = (page + 1, 1) }
      }
    }

    if not references.is_empty() {
      output.add("{headword} ({references.size}): {references.join(" ")}\n")
    }
  }

  output
}

pub fn text_of(volume: Volume) -> Text {
  volume.map(((word, gap)) => word.form + gap.text).join("")
}

// Writes an edition's files, and returns the arguments that name them.
pub fn write_edition(edition: [Volume]) -> Text {
  write_inputs(edition.map(text_of), sample_table, "the")
}

pub type SeveralCores = Int where 2 <= it <= 5
