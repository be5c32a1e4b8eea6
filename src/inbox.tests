type Sender = Int where 0 <= it < 2
type Number = Int where 0 <= it < 6

test "an inbox agrees with a plain list of what has arrived" (copies: List<(Sender, Number)>) {
  var inbox = Inbox(2), seen = List<(Sender, Number)>()
  for (sender, number) in copies {
    expect inbox.accept(sender, number) == not seen.has((sender, number))
    seen.push_unique((sender, number))
    expect inbox.received == seen.size
  }
}

test "nothing is kept for each term once the gaps are filled" {
  var inbox = Inbox(1)
  for number in reverse 0..1000 { expect inbox.accept(0, number) }
  expect inbox.from[0].marks.is_empty()
  expect not inbox.accept(0, 500)
}
