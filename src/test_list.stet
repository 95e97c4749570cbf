// Reads one test's name from each line. A name that's listed again is the same test.
pub fn parse(text: Str) -> List<Text> {
  claim every i in 0..result.size {
    every j in 0..i { result[i] != result[j] }
  }

  var names = Set<Text>()
  for line in text.trim_prefix("\u{feff}").lines() {
    if not line.is_blank() { names.add(line.trim()) }
  }

  names.keys()
}

expect parse("\u{feff}b\r\n\n  a one \nb\n#c") == ["b", "a one", "#c"]
expect parse(" \n").is_empty()
