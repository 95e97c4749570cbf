test "a test needs each resource that matches it, and needs it once" {
  (needs, unneeded) = parse(
    `{"db": {"tests": ["db*", "migrate", "*b1"]}, "gpu": {"tests": ["cuda*", "ui"]},`
      + `"browser": {"limit": 2, "tests": ["ui/*", "*1"]}, "spare": {"tests": []}}`,
    ["db", "db1", "plain", "migrate", "ui/a/b c"],
  )

  db = Resource { id: 0, limit: 1 }
  browser = Resource { id: 2, limit: 2 }
  expected: List<List<Resource>> = [[db], [db, browser], [], [db], [browser]]
  for id, resources in expected { expect needs.of(id) == resources }
  expect unneeded == ["gpu", "spare"]
}

fn is_matched(pattern: Str, name: Str) -> Bool {
  (needs, _) = parse(`{"r": {"tests": [` + json.quote(pattern) + `]}}`, [name])
  not needs.of(0).is_empty()
}

expect is_matched("t[1]", "t[1]") and is_matched("t[1]*", "t[1]") and is_matched(`a\*?`, `a\b?`)
expect not is_matched("t[1]", "t[1]x") and not is_matched("t[1]*", "t1")
expect not is_matched("t?", "t1") and not is_matched("t?*", "t1") and not is_matched("T*", "t")

table Symbol | text: Str {
  star       | "*"
  question   | "?"
  backslash  | `\`
  letter     | "a"
  accented   | "é"
}

type Word = List<Symbol> where it.size <= 4

fn model_matches(pattern: [Symbol], name: [Symbol]) -> Bool {
  first = pattern.first() else return name.is_empty()
  if first is not :star {
    return name.first() == first and model_matches(pattern[1..], name[1..])
  }

  any skipped in 0..=name.size { model_matches(pattern[1..], name[skipped..]) }
}

test "a star stands for any run of characters, and all else for itself" (
  pattern: Word,
  name: Word,
) {
  pattern_text = pattern.map(symbol => symbol.text).join("")
  expect is_matched(pattern_text, pattern_text)
  expect is_matched(pattern_text, name.map(symbol => symbol.text).join(""))
    == model_matches(pattern, name)
}

test "a file in any other form is refused" {
  contents = each(
    "",
    "[]",
    "null",
    `{"db": ["*"]}`,
    `{"db": {}}`,
    `{"db": {"tests": "*"}}`,
    `{"db": {"tests": null}}`,
    `{"db": {"tests": [1]}}`,
    `{"db": {"tests": [], "limt": 2}}`,
    `{"db": {"tests": [], "limit": 0}}`,
    `{"db": {"tests": [], "limit": -1}}`,
    `{"db": {"tests": [], "limit": 1.5}}`,
    `{"db": {"tests": [], "limit": "2"}}`,
    `{"db": {"tests": [], "limit": null}}`,
    `{"db": {"tests": [], "tests": []}}`,
    `{"db": {"tests": []}, "db": {"tests": []}}`,
    `{"db": {"tests": []}, "\u0064b": {"tests": []}}`,
    `{"db": {"tests": []}} {}`,
  )

  expect parse(contents, ["a"]) fails error.Error { .. }
}
