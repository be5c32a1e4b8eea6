fn clean_token(round: Size) -> Token {
  Token { round, since: 0, unvisited: 0, sent: 3, received: 3 }
}

test "a conclusive token announces, and nothing changes afterward" {
  var leader = Leader(10)
  expect leader.judge(clean_token(1), 7, is_last_stage: true) == :nothing
  expect not leader.check_timeout(1000)
  expect leader.judge(Token { ..clean_token(1), sent: 4 }, 1001, is_last_stage: true) == :nothing
  expect leader.announcement == Homecoming { token: clean_token(1), tick: 7 }
  expect leader.rounds_after(0) == []
}

test "an inconclusive token is recorded, and starts a new round" {
  var leader = Leader(10)
  token = each(Token { ..clean_token(1), sent: 4 }, Token { ..clean_token(1), woken: [1] })
  expect leader.judge(token, 7, is_last_stage: each(true, false)) == :round
  expect leader.rounds_after(0)
    == [Round { number: 1, started_at: 0, ended_at: 7, ending: :inconclusive(token) }]
  expect leader.round() == 2 and leader.announcement is none
}

test "a replaced token can't announce, however clean it is" {
  var leader = Leader(10)
  expect leader.check_timeout(10)
  expect leader.judge(clean_token(1), 11, is_last_stage: true) == :nothing
  expect leader.announcement is none
  expect leader.late.get(1) == clean_token(1)

  expect leader.judge(clean_token(2), 12, is_last_stage: true) == :nothing
  expect leader.announcement?.token == clean_token(2)
}

test "each timeout is twice as long as the one before" {
  var leader = Leader(10), ticks = List<Int>()
  for now in 0..100 {
    if leader.check_timeout(now) { ticks.push(now) }
  }

  expect ticks == [10, 30, 70]
}

test "a stage is ended only by the current token, and the doubled timeout carries on" {
  var leader = Leader(10)
  expect leader.check_timeout(10)
  expect leader.judge(clean_token(1), 11, is_last_stage: false) == :nothing
  expect leader.judge(clean_token(2), 12, is_last_stage: false) == :stage
  expect leader.rounds_after(0)[1]
    == Round { number: 2, started_at: 10, ended_at: 12, ending: :finished_stage(clean_token(2)) }
  expect leader.round() == 3 and leader.deadline() == 32 and leader.announcement is none
}

test "a timed-out round is kept until a later one has ended without timing out" {
  var leader = Leader(10)
  expect leader.judge(clean_token(1), 5, is_last_stage: false) == :stage
  expect leader.check_timeout(15) and leader.check_timeout(35)
  expect leader.judge(clean_token(4), 40, is_last_stage: false) == :stage
  expect leader.recent.map(round => round.number) == [2, 3, 4]
  expect leader.rounds_after(2).map(round => round.number) == [3, 4]

  expect leader.judge(clean_token(5), 45, is_last_stage: false) == :stage
  expect leader.recent.map(round => round.number) == [5]
}
