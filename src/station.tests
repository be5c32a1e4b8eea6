fn token_for_worker_2(round: Size, since: Size) -> Token { Token { round, since, unvisited: 3 } }

fn Station.visit(edit self, round: Size, since: Size) -> Token? {
  @hold(token_for_worker_2(round, since), 0)
  @stamp(0, 0, is_busy: false)
}

test "a token gathers counts and recent activity" {
  var station = Station()
  station.note_term()
  station.hold(Token { round: 1, since: 0, unvisited: 3, sent: 5, received: 1, woken: [4] }, 0)
  expect station.stamp(2, 3, is_busy: false)
    == Token { round: 1, since: 0, unvisited: 2, sent: 7, received: 4, woken: [4, 2] }
  expect station.stamp(2, 3, is_busy: false) is none
}

test "a busy worker says so on the token, and isn't counted as woken" {
  var station = Station()
  station.hold(Token { round: 1, since: 0, unvisited: 3, busy: [4] }, 0)
  expect station.stamp(2, 3, is_busy: true)
    == Token { round: 1, since: 0, unvisited: 2, sent: 2, received: 3, busy: [4, 2] }
}

test "activity is old news once a whole round has seen it" {
  var station = Station()
  station.note_term()
  expect station.visit(1, since: 0)?.woken == [2]
  expect station.visit(2, since: 1)?.woken == []
}

test "a replaced token doesn't hide activity from its replacement" {
  var station = Station()
  _ = station.visit(1, since: 0)
  station.note_term()
  _ = station.visit(2, since: 1)
  expect station.visit(3, since: 1)?.woken == [2]
}

test "repeated and overtaken tokens are ignored" {
  var station = Station()
  station.hold(token_for_worker_2(3, 0), 0)
  station.hold(token_for_worker_2(2, 0), 0)
  expect station.stamp(0, 0, is_busy: false)?.round == 3
  expect station.visit(each(2, 3), since: 0) is none
}

test "a token is resent until its own receipt comes" {
  var station = Station()
  token = token_for_worker_2(2, 1)
  station.send(token, 10)
  expect station.next_token(10, 15) == token
  expect station.next_token(14, 19) is none
  station.confirm(1)
  expect station.next_token(15, 20) == token
  station.confirm(2)
  expect station.next_token(20, 25) is none
}

test "only a whole round with equal counts and no activity is conclusive" {
  clean = Token { round: 2, since: 1, unvisited: 0, sent: 4, received: 4 }
  expect clean.is_conclusive()
  expect not Token { ..clean, unvisited: 1 }.is_conclusive()
  expect not Token { ..clean, received: each(3, 5) }.is_conclusive()
  expect not Token { ..clean, woken: [0] }.is_conclusive()
  expect not Token { ..clean, busy: [0] }.is_conclusive()
}
