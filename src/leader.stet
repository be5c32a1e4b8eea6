// The extra duties of worker 0, which starts each round of the token and judges it.
import ./station { Token }

pub type Ending = inconclusive(Token) | finished_stage(Token) | timed_out

// What worker 0 has to start once it has judged a token. A stage starts with a new round.
pub type Next = nothing | round | stage

pub data Round { number: Size, started_at: Int, ended_at: Int, ending: Ending }

pub data Homecoming { token: Token, tick: Int }

pub type Leader {
  pub readonly late: Map<Size, Token> = Map(),    // replaced tokens that it has judged, by round
  pub readonly announcement: Homecoming? = none,  // that the last stage has finished
  pub readonly started_at: Int = 0,               // of the current round
  timeout: Int,
  current_round: Size = 1,

  // The last round to end, after any that timed out just before it. There are few of those, since
  // each timeout is twice as long.
  recent: List<Round> = [],

  // Every round that has ended.
  pub readonly earlier: ProofOnly<List<Round>> = proof_only([]),
}
  claim @current_round == @earlier.size + 1
  claim @recent.size <= @earlier.size and @recent == @earlier[@earlier.size - @recent.size..]

  // A round that timed out stays on record, and its token is never the one that announces.
  claim every method { (old @earlier).is_prefix_of(@earlier) }
  claim every at, round in @earlier { round.number == at + 1 }
  claim if @announcement is some(announced) {
    announced.token.round == @earlier.size + 1
      and every round in @earlier { round.number != announced.token.round }
  }

  // It keeps no round whose line could have been printed before the latest one ended.
  claim every at, round in @recent { at + 1 == @recent.size or round.ending is :timed_out }

  // Nor does it forget one whose line may still be waiting.
  claim if @recent.size < @earlier.size {
    not @recent.is_empty() and @earlier[@earlier.size - @recent.size - 1].ending is not :timed_out
  }

  // An announcement is never taken back.
  claim every method {
    old @announcement is none or @announcement == old @announcement
  }

// Round 1 starts at tick 0.
pub fn Leader.new(timeout: Int) -> Leader { Leader { timeout } }

pub fn Leader.round(self) -> Size { @current_round }

// The rounds that have ended since the first `count`. To see them all, ask whenever one ends
// without timing out.
pub fn Leader.rounds_after(self, count: Size) -> [Round] {
  claim result == @earlier[count..]

  forgotten = @current_round - 1 - @recent.size
  if count < forgotten { panic("a round was missed") }
  @recent[count - forgotten..]
}

// When the current round's token is overdue.
pub fn Leader.deadline(self) -> Int { @started_at + @timeout }

// Judges a token that has been all the way around.
pub fn Leader.judge(edit self, take token: Token, now: Int, is_last_stage: Bool) -> Next {
  // A stage is ended by the current round's token, if it's conclusive, and by no other.
  claim if old @announcement is none {
    is_over = old token.round == old @round() and old token.is_conclusive()
    (@announcement is not none) == (is_over and is_last_stage)
      and (result is :stage) == (is_over and not is_last_stage)
  } else {
    result is :nothing
  }

  if @announcement is not none { return :nothing }
  if token.round != @round() {
    round = token.round
    @late[round] = token
    return :nothing
  }

  if not token.is_conclusive() {
    @end_round(:inconclusive(token), now)
    :round
  } else if is_last_stage {
    @announcement = Homecoming { token, tick: now }
    :nothing
  } else {
    @end_round(:finished_stage(token), now)
    :stage
  }
}

// Gives up on a token that's overdue. Returns true if it did, and so a new round has to start.
pub fn Leader.check_timeout(edit self, now: Int) -> Bool {
  claim @announcement == old @announcement
  claim if result {
    @earlier.size == old @round() and @earlier[@earlier.size - 1].ending is :timed_out
  }

  if @announcement is not none or now < @deadline() { return false }

  // The token may only have been slow. With a fixed timeout, every later one could be too.
  @timeout *= 2
  @end_round(:timed_out, now)
  true
}

fn Leader.end_round(edit self, take ending: Ending, now: Int) {
  require @announcement is none

  round = Round { number: @round(), started_at: @started_at, ended_at: now, ending }
  if @recent.last() is some(last) and last.ending is not :timed_out { @recent.clear() }
  @earlier = proof_only(@earlier + [round])
  @recent.push(round)
  @current_round += 1
  @started_at = now
}
