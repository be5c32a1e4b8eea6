import ./helpers { term }

test "each receiver's terms are numbered from 0" {
  var outbox = Outbox(3)
  outbox.post(2, term(10, [1]))
  outbox.post(1, term(20, [1]))
  outbox.post(2, term(30, [1]))
  expect outbox.next_letter(2, 9) == Letter { to: 1, number: 0, term: term(20, [1]) }
  expect outbox.next_letter(2, 9) == Letter { to: 2, number: 0, term: term(10, [1]) }
  expect outbox.next_letter(2, 9) == Letter { to: 2, number: 1, term: term(30, [1]) }
  expect outbox.next_letter(2, 9) is none
}

test "a term is resent until its receipt comes, and is counted once" {
  var outbox = Outbox(2)
  letter = Letter { to: 1, number: 0, term: term(10, [1]) }
  outbox.post(1, letter.term)
  expect outbox.next_letter(0, 5) == letter
  expect outbox.next_letter(4, 9) is none

  outbox.confirm(0, 0)  // This is another receiver's receipt.
  expect outbox.next_letter(5, 10) == letter

  outbox.confirm(1, 0)
  expect outbox.next_letter(10, 15) is none
  expect outbox.sent == 1
}

// An outbox that has transmitted as many terms to worker 1 as it may.
fn full_outbox() -> Outbox {
  var outbox = Outbox(2)
  for _ in 0..link_limit { outbox.post(1, term(1, [0])) }
  for _ in 0..link_limit { expect outbox.next_letter(0, 10) is not none }
  outbox
}

test "a link has room for 64 terms" {
  var outbox = Outbox(2)
  for _ in 0..100 { outbox.post(1, term(1, [0])) }
  expect outbox.sent == 64
}

test "a backlog combines like terms, and each receipt lets its hardest go" {
  var outbox = full_outbox()
  for waiting in [term(1, [1]), term(2, [2]), term(3, [2])] { outbox.post(1, waiting) }
  expect outbox.has_backlog() and outbox.sent == link_limit and outbox.next_letter(1, 10) is none

  outbox.confirm(1, 7)
  outbox.confirm(1, 7)
  expect outbox.next_letter(1, 10) == Letter { to: 1, number: link_limit, term: term(5, [2]) }
  expect outbox.has_backlog() and outbox.next_letter(1, 10) is none

  outbox.confirm(1, 8)
  expect outbox.next_letter(1, 10) == Letter { to: 1, number: link_limit + 1, term: term(1, [1]) }
  expect not outbox.has_backlog() and outbox.sent == link_limit + 2
}

test "a backlog that cancels is gone" {
  var outbox = full_outbox()
  outbox.post(1, term(4, [1]))
  outbox.post(1, term(-4, [1]))
  expect not outbox.has_backlog()
}
