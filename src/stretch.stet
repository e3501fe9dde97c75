// What each stage of counting is given, and passes on to the next.
import ./breaks { Breaks }
import ./lexicon { Form }

// Some text, whose forms are below `form_count`. `lines` has the number of breaks before each.
pub data Stretch { breaks: read Breaks, forms: [Form], lines: [u32], form_count: Size }
