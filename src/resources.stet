// The file that says which tests need what, and what that comes to for the listed tests.
import error
import glob
import json { Json }
import system

// How many children may hold a resource at once.
pub type Limit = Int where it >= 1

pub data Resource {
  id: Size,  // Its position in the file.
  limit: Limit,
}

// The resources of each test that needs any, by its position in the test list.
pub data Needs { by_test: Map<Int, List<Resource>> = Map() }

pub fn Needs.of(self, id: Int) -> [Resource] { @by_test.get(id) else [] }

data Entry { limit: Limit = 1, tests: List<Text> }

Entry is Json

// Returns what each of the named tests needs, and the names of the resources that none does.
pub fn parse(contents: [u8], test_names: [Text]) -> (Needs, List<Text>) {
  entries = json.decode_strict<Map<Text, Entry>>(contents) catch e {
    // The usual message leaves out the resource's name.
    fail error.other("{system.unquoted_line(e.public_message())}")
  }

  var ids = Map<Text, Int>()
  for id, name in test_names { ids[name] = id }

  var needs = Needs {}, unneeded = List<Text>()
  for position, (name, entry) in entries.into_list() {
    resource = Resource { id: position, limit: entry.limit }
    var users = Set<Int>()
    for pattern in entry.tests { users.extend(find_tests(pattern, ids)) }
    for id in users { needs.by_test.get_or_insert(id, []).push(resource) }
    if users.is_empty() { unneeded.push(name) }
  }

  (needs, unneeded)
}

fn find_tests(pattern: Str, ids: Map<Text, Int>) -> List<Int> {
  // A file may name thousands of tests in full, so those aren't each compared with the whole list.
  if not pattern.has('*') { return [ids.get(pattern) else return []] }

  wildcard = pattern.replace(`\`, `\\`).replace("?", `\?`)  // Only a star is special.
  ids.filter_map((name, id) => if glob.matches_wildcard(wildcard, name) { id } else { none })
}
