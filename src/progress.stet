// Picks a child's progress messages out from the rest of what it prints.

const marker = "##testdeal "

// How much is kept from the end of an attempt's output. A hung test may print without end.
const kept_output_bytes = 64 << 10

pub table Kind | word: Str {
  started      | "start"
  passed       | "pass"
  failed       | "fail"
}

pub data Message {
  kind: Kind,
  test_name: Text,
  output: Text,       // What was printed since the message before.
  begins_line: Bool,  // If not, it may be part of a line that a test printed.
}

// The output with the message itself, for when that turns out to have been output too.
pub fn Message.as_output(self) -> Text { "{@output}{marker}{@kind.word} {@test_name}\n" }

// Joins two parts of one attempt's output, within the limit on what's kept.
pub fn join_output(earlier: Str, later: Str) -> Text {
  if earlier.is_empty() { return later }
  joined = earlier + later
  if joined.size <= kept_output_bytes { return joined }
  "[earlier output left out]\n{joined.last_bytes(kept_output_bytes)}"
}

pub type Transcript {
  window: Size,  // Enough for the output that's kept, and for any one message.
  bytes: List<u8> = [],
  searched: Size = 0,  // No message ends before this offset.
  dropped: Size = 0,
}

pub fn Transcript.new(longest_name: Size) -> Transcript {
  Transcript { window: kept_output_bytes + longest_name }
}

// Adds a chunk, which may end anywhere. Messages that were left unread may be dropped.
pub fn Transcript.add(edit self, chunk: [u8]) {
  // Waiting for twice the window means that each byte is moved at most once.
  if @bytes.size > 2 * @window {
    excess = @bytes.size - @window
    @bytes.remove_range(0, excess)
    @searched = max(@searched - excess, 0)
    @dropped += excess
  }

  @bytes.extend(chunk)
}

// `is_expected` knows the names that the child may be speaking of.
pub fn Transcript.next_message(edit self, is_expected: fn([u8]) -> Bool) -> Message? {
  while @bytes[@searched..].find('\n') is some(distance) {
    line_end = @searched + distance
    line_start = if @bytes[..line_end].find_last('\n') is some(newline) { newline + 1 } else { 0 }
    @searched = line_end + 1
    line = @bytes[line_start..line_end]
    (offset, kind, name) = find_message(line, is_expected) else continue
    test_name = name.utf8_lossy()
    begins_line = offset == 0 and (line_start > 0 or @dropped == 0)
    output = @take_output(line_start + offset, @searched)
    return Message { kind, test_name, output, begins_line }
  }

  @searched = @bytes.size
  none
}

// Takes all that was printed since the last message that was read.
pub fn Transcript.take_rest(edit self) -> Text { @take_output(@bytes.size, @bytes.size) }

// Returns the output that comes before `end`, and forgets all that comes before `resume_at`.
fn Transcript.take_output(edit self, end: Size, resume_at: Size) -> Text {
  kept = @bytes[..end].last_items(kept_output_bytes)
  left_out = @dropped + end - kept.size
  notice = if left_out > 0 { "[{left_out} earlier bytes left out]\n" } else { "" }
  output = notice + kept.utf8_lossy()
  @bytes.remove_range(0, resume_at)
  @searched = 0
  @dropped = 0
  output
}

// A message needn't begin its line, since a test's own output may not end with a newline. That
// output may hold a marker too, so the last message wins, unless it's part of an expected name.
fn find_message(line: [u8], is_expected: fn([u8]) -> Bool) -> (Size, Kind, [u8])? {
  var found: (Size, Kind, [u8])? = none, from = 0
  while line[from..].find_bytes(marker) is some(distance) {
    offset = from + distance
    from = offset + marker.size
    (word, some(name)) = line[from..].cut(' ') else continue
    kind = Kind.all.first_where(each => each.word.bytes == word) else continue
    found = (offset, kind, name.trim())
    if is_expected(name.trim()) { break }
  }

  found
}
