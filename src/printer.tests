test "pieces keep their order, and only warnings follow a write that failed" {
  var spool = Spool {}
  for piece in [Piece.output("a"), :warning([1]), :output("b"), :output("c"), :warning([2])] {
    spool.add(piece)
  }

  expect spool.next() == :output("a") and spool.next() == :warning([1])
  expect spool.next() == :output("b")
  spool.give_up(io.Error { path: "standard output", reason: :full })
  spool.add(:output("d"))
  expect spool.next() == :warning([2]) and not spool.has_caught_up()
  expect spool.next() is none and spool.has_caught_up()
  expect spool.check() fails io.Error { reason: :full, .. }
}
