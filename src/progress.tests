fn Transcript.read(edit self, text: Str, chunk_size: Size) -> List<Message> {
  var messages = List<Message>()
  for chunk in text.bytes.chunks(chunk_size) {
    @add(chunk)
    while @next_message(_ => false) is some(message) { messages.push(message) }
  }

  messages
}

test "messages are found wherever the chunks end" {
  var transcript = Transcript(9)
  text = "loading\n##testdeal start café 1\r\none\nno newline##testdeal fail café 1\nbye"
  expect transcript.read(text, each(1..=80)) == [
    Message { kind: :started, test_name: "café 1", output: "loading\n", begins_line: true },
    Message { kind: :failed, test_name: "café 1", output: "one\nno newline", begins_line: false },
  ]
  expect transcript.take_rest() == "bye"
}

test "a line that's nearly a message, or is cut off, is only output" {
  var transcript = Transcript(1)
  text = "pass a\n##testdeal pass\n##testdeal passed a\n##testdeal pass a"
  expect transcript.read(text, 7).is_empty()
  expect transcript.take_rest() == text
}

test "a flood of output is cut to its end, and says so" {
  var transcript = Transcript(1)
  expect transcript.read(each("xx", "x\n").repeat(500_000), 4096).is_empty()
  expect transcript.bytes.size < 140_000
  [message] = transcript.read("end##testdeal fail a\n", 4096) else panic("one message")
  expect message.output.starts_with("[934467 earlier bytes left out]\n")
  expect message.output.ends_with("end")
}

test "a message doesn't come to begin its line when the line's front is dropped" {
  var transcript = Transcript(0)
  transcript.add("x".repeat(100_000) + "##testdeal pass a".pad_end(64 << 10))
  [message] = transcript.read("\n", 1) else panic("one message")
  expect message.output == "[100000 earlier bytes left out]\n" and not message.begins_line
}

test "joined output is cut to its end too" {
  expect join_output("a\n", "b") == "a\nb"
  expect join_output("x".repeat(65_536), "end")
    == "[earlier output left out]\n{"x".repeat(65_533)}end"
}

test "a name may be longer than the output that's kept" {
  name = "n".repeat(200_000)
  var transcript = Transcript(name.size)
  messages = transcript.read("{"x".repeat(500_000)}##testdeal pass {name}\n", 4096)
  expect messages.size == 1 and messages[0].test_name == name
}

test "any bytes may come before a message" (noise: List<u8>) {
  var transcript = Transcript(1)
  transcript.add(noise)
  messages = transcript.read("\n##testdeal pass a\n", 5)
  expect messages.last() is some(last) and last.kind == :passed and last.test_name == "a"
}

// What a test may leave on the line where its child then prints a message.
table Scrap    | text: Str {
  hash         | "#"
  whole_marker | "##testdeal "
  word         | "pass "
  name         | "t 0"
  imitation    | "##testdeal fail t 0"
}

type Piece = noise | newline | message(Kind, List<Scrap>)
type ChunkSize = Int where 1 <= it <= 40

test "the messages that are read are the ones that were printed" (
  pieces: List<Piece>,
  chunk_size: ChunkSize,
) {
  var text = "", output = "", printed = List<Message>()
  for at, piece in pieces {
    match piece {
      :noise | :newline => {
        added = if piece is :noise { "#testdeal pass é" } else { "\n" }
        text += added
        output += added
      }
      :message(kind, scraps) => {
        for scrap in scraps {
          text += scrap.text
          output += scrap.text
        }

        begins_line = text.is_empty() or text.ends_with("\n")
        printed.push(Message { kind, test_name: "t {at}", output, begins_line })
        text += "##testdeal {kind.word} t {at}\n"
        output = ""
      }
    }
  }

  var transcript = Transcript(9)
  expect transcript.read(text, chunk_size) == printed
  expect transcript.take_rest() == output
}
