// A list of byte strings that lie end to end in one buffer. A vocabulary takes far less memory
// this way than with an allocation for each word.
pub type Strings { bytes: List<u8>, bounds: List<Size> }

pub fn Strings.new() -> Strings { Strings { bytes: [], bounds: [0] } }

pub fn Strings.count(self) -> Size { @bounds.size - 1 }

pub fn Strings.at(self, index: Int) -> [u8] { @bytes[@bounds[index]..@bounds[index + 1]] }

pub fn Strings.push(edit self, string: [u8]) {
  @bytes.extend(string)
  @bounds.push(@bytes.size)
}

test "each string reads back as it was pushed" (pushed: List<List<u8>>) {
  var strings = Strings()
  for string in pushed { strings.push(string) }
  expect List.filled_by(strings.count(), index => copy strings.at(index)) == pushed
}
