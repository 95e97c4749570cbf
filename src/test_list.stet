// Reads one test's name from each line. A name that's listed again is the same test.
pub fn parse(text: Str) -> List<Text> {
  claim every i in 0..result.size {
    every j in 0..i { result[i] != result[j] }
  }

  // No name is dropped, and none is made up.
  claim every line in text.lines() {
    line.is_blank() or any name in result { name == line.trim() }
  }

  claim every name in result {
    any line in text.lines() { not line.is_blank() and name == line.trim() }
  }

  var names = Set<Text>()
  lines = text.lines()
  for at, line in lines {
    invariant every done in lines[..at] { done.is_blank() or names.has(done.trim()) }

    if not line.is_blank() { names.add(line.trim()) }
  }

  names.keys()
}

expect parse("\u{feff}b\r\n\n  a one \nb\n#c") == ["b", "a one", "#c"]
expect parse(" \n").is_empty()

type Line = blank | a | padded_a | b | c

test "names keep the order in which they first appear" (lines: List<Line>, is_dos: Bool) {
  text = lines
    .map(line => match line {
      :blank => " "
      :padded_a => "\ta "
      :a | :b | :c => line.name
    })
    .join(if is_dos { "\r\n" } else { "\n" })

  names: List<Text> = ["a", "b", "c"]
  expect parse(text)
    == names.filter(name => text.contains(name)).sorted_by(name => text.find_bytes(name) else 0)
}
