fn clean_token(round: Size) -> Token {
  Token { round, since: 0, unvisited: 0, sent: 3, received: 3 }
}

test "a conclusive token announces, and nothing changes afterward" {
  var leader = Leader(10)
  expect not leader.judge(clean_token(1), 7)
  expect not leader.check_timeout(1000)
  expect not leader.judge(Token { ..clean_token(1), sent: 4 }, 1001)
  expect leader.announcement == Homecoming { token: clean_token(1), tick: 7 }
  expect leader.earlier == []
}

test "an inconclusive token is recorded, and starts a new round" {
  var leader = Leader(10)
  token = each(Token { ..clean_token(1), sent: 4 }, Token { ..clean_token(1), woken: [1] })
  expect leader.judge(token, 7)
  expect leader.earlier
    == [Round { number: 1, started_at: 0, ended_at: 7, ending: :returned(token) }]
  expect leader.round() == 2 and leader.announcement is none
}

test "a replaced token can't announce, however clean it is" {
  var leader = Leader(10)
  expect leader.check_timeout(10)
  expect not leader.judge(clean_token(1), 11)
  expect leader.announcement is none
  expect leader.late.get(1) == clean_token(1)

  expect not leader.judge(clean_token(2), 12)
  expect leader.announcement?.token == clean_token(2)
}

test "each timeout is twice as long as the one before" {
  var leader = Leader(10), ticks = List<Int>()
  for now in 0..100 {
    if leader.check_timeout(now) { ticks.push(now) }
  }

  expect ticks == [10, 30, 70]
}
