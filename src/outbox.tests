import ./helpers { term }

test "each receiver's terms are numbered from 0" {
  var outbox = Outbox(3)
  outbox.post(2, term(10, [1]), 0)
  outbox.post(1, term(20, [1]), 1)
  outbox.post(2, term(30, [1]), 2)
  expect outbox.next_letter(2, 9) == Letter { to: 2, number: 0, term: term(10, [1]) }
  expect outbox.next_letter(2, 9) == Letter { to: 1, number: 0, term: term(20, [1]) }
  expect outbox.next_letter(2, 9) == Letter { to: 2, number: 1, term: term(30, [1]) }
  expect outbox.next_letter(2, 9) is none
}

test "a term is resent until its receipt comes, and is counted once" {
  var outbox = Outbox(2)
  letter = Letter { to: 1, number: 0, term: term(10, [1]) }
  outbox.post(1, letter.term, 0)
  expect outbox.next_letter(0, 5) == letter
  expect outbox.next_letter(4, 9) is none

  outbox.confirm(0, 0)  // This is another receiver's receipt.
  expect outbox.next_letter(5, 10) == letter

  outbox.confirm(1, 0)
  expect outbox.next_letter(10, 15) is none
  expect outbox.sent == 1
}
