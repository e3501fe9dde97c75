// Reads the editor's map, whose lines are like "volume 2 as IIa" and "page 5 as v foot 1".
import ./editors_file
import ./pages { Changes, Label, PageMap, Style, Volume }
import ./roman

pub table Mistake   | message: Str {
  unknown_line      | "expected a line like \"volume 2\", \"volume 2 as IIa\" or \"page 5 as v\""
  bad_number        | "expected a number from 1, with at most nine digits and no leading zero"
  bad_line_count    | "expected a number of lines, with at most nine digits and no leading zero"
  bad_page_number   | "expected a page's number after \"as\", like 25 or iv"
  bad_label         | "a label has to be 1 to 12 ASCII letters or digits"
  unnamed_volume    | "that volume wasn't named"
  repeated_volume   | "that volume is already in the map"
  no_volume         | "a page has to come after its volume's line"
  page_out_of_order | "a volume's pages have to rise"
  unknown_setting   | "expected \"as\", \"skip\", \"head\" or \"foot\""
  repeated_setting  | "a setting is given twice"
  as_with_skip      | "one line can't have both \"as\" and \"skip\""
}

pub Mistake is Shown {
  fn text(self) -> Text { @message }
}

pub fn parse(file: [u8], volume_count: Size) -> PageMap {
  var reader = Reader { map: PageMap(volume_count) }
  editors_file.each_line(file, line => reader.add(line.words().list()))
  take reader.map
}

type Reader {
  map: PageMap,
  begun: Set<Size> = Set(),  // the volumes that have had their line
  volume: Size? = none,      // the latest of them
}

fn Reader.add(edit self, items: [Str]) {
  match items {
    ["volume", number] => @begin_volume(number, number)
    ["volume", number, "as", label] => @begin_volume(number, label)
    ["page", number, ..] => @change_page(number, items[2..])
    else => fail Mistake.unknown_line
  }
}

const label_bytes = ascii_set_where(byte => byte.is_letter() or byte.is_digit())

fn Reader.begin_volume(edit self, number: Str, label: Str) {
  volume = parse_positive(number) else fail Mistake.bad_number
  if label.size > 12 or label.skip(0, label_bytes) < label.size { fail Mistake.bad_label }
  if volume > @map.volumes.size { fail Mistake.unnamed_volume }
  if @begun.has(volume) { fail Mistake.repeated_volume }
  @begun.add(volume)
  @volume = volume
  @map.volumes[volume - 1] = Volume(label)
}

fn Reader.change_page(edit self, number: Str, settings: [Str]) {
  edit volume = @map.volumes[(@volume else fail Mistake.no_volume) - 1]
  page = parse_positive(number) else fail Mistake.bad_number
  if page <= volume.last_changed() { fail Mistake.page_out_of_order }
  volume.change(page, parse_changes(settings))
}

fn parse_changes(items: [Str]) -> Changes {
  if items.is_empty() { fail Mistake.unknown_setting }
  var changes = Changes {}, given = List<Str>(), at: Size = 0
  while items.get(at) is some(setting) {
    if given.has(setting) { fail Mistake.repeated_setting }
    given.push(setting)
    value = items.get(at + 1)
    match setting {
      "skip" => changes.numbering = (:skipped, 0)
      "as" => changes.numbering = parse_numbering(value) else fail Mistake.bad_page_number
      "head" => changes.head = parse_line_count(value) else fail Mistake.bad_line_count
      "foot" => changes.foot = parse_line_count(value) else fail Mistake.bad_line_count
      else => fail Mistake.unknown_setting
    }

    at += if setting == "skip" { 1 } else { 2 }
  }

  if given.has("as") and given.has("skip") { fail Mistake.as_with_skip }
  changes
}

fn parse_numbering(item: Str?) -> (Style, Size)? {
  text = try item
  if roman.parse(text) is some(number) { return (:roman, number) }
  (:arabic, try parse_positive(text))
}

fn parse_line_count(item: Str?) -> Size? {
  text = try item
  if text == "0" { 0 } else { parse_positive(text) }
}

fn parse_positive(text: Str) -> Size? {
  if text.size > 9 or text.starts_with("0") { return none }
  Size(try text.parse_digits(10))
}
