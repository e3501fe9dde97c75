type Refused = refused

// Returns the lines that are passed on. The line "bad" is a mistake.
fn lines_in(file: [u8]) -> List<Text> {
  var lines = List<Text>()
  each_line(file, line => {
    if line == "bad" { fail Refused.refused }
    lines.push(line)
  })

  lines
}

test "comments and blank lines are passed over, but keep their numbers" {
  expect lines_in("\u{feff}a# b\r\n \n# c\nd") == ["a", "d"]
  expect lines_in("a\n\n# c\nbad") fails BadLine { number: 4, fault: :mistake(:refused) }
}

test "in a file with only carriage returns, bad UTF-8 is reported first, and then a zero byte" {
  (text, flaw) = each(
    (concat(["bad\r"]), Flaw.only_returns),
    (concat(["bad\r\0"]), Flaw.zero_byte),
    (concat(["bad\r\0", [u8(0xe9)]]), Flaw.not_utf8),
  )

  expect lines_in(text) fails BadLine { number: 1, fault: :in_text(found) } and found == flaw
}
