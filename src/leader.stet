// The extra duties of worker 0, which starts each round of the token and judges it.
import ./station { Token }

pub type Ending = returned(Token) | timed_out

pub data Round { number: Size, started_at: Int, ended_at: Int, ending: Ending }

pub data Homecoming { token: Token, tick: Int }

pub type Leader {
  pub readonly earlier: List<Round> = [],       // the rounds that settled nothing
  pub readonly late: Map<Size, Token> = Map(),  // replaced tokens that it has judged, by round
  pub readonly announcement: Homecoming? = none,
  pub readonly started_at: Int = 0,  // of the current round
  timeout: Int,
}
  // A round that timed out stays on record, and its token is never the one that announces.
  claim every method { (old @earlier).is_prefix_of(@earlier) }
  claim every at, round in @earlier { round.number == at + 1 }
  claim if @announcement is some(announced) {
    announced.token.round == @earlier.size + 1
      and every round in @earlier { round.number != announced.token.round }
  }

  // An announcement is never taken back.
  claim every method {
    old @announcement is none or @announcement == old @announcement
  }

// Round 1 starts at tick 0.
pub fn Leader.new(timeout: Int) -> Leader { Leader { timeout } }

pub fn Leader.round(self) -> Size { @earlier.size + 1 }

// When the current round's token is overdue.
pub fn Leader.deadline(self) -> Int { @started_at + @timeout }

// Judges a token that has been all the way around. Returns true if a new round has to start.
pub fn Leader.judge(edit self, take token: Token, now: Int) -> Bool {
  claim if old @announcement is none {
    (@announcement is not none) == (old token.round == old @round() and old token.is_conclusive())
  }

  if @announcement is not none { return false }
  if token.round != @round() {
    round = token.round
    @late[round] = token
    return false
  }

  if token.is_conclusive() {
    @announcement = Homecoming { token, tick: now }
    return false
  }

  @end_round(:returned(token), now)
  true
}

// Gives up on a token that's overdue. Returns true if it did, and so a new round has to start.
pub fn Leader.check_timeout(edit self, now: Int) -> Bool {
  claim @announcement == old @announcement
  claim if result {
    @earlier.size == old @round() and @earlier[@earlier.size - 1].ending is :timed_out
  }

  if @announcement is not none or now < @deadline() { return false }

  // The token may only have been slow. With a fixed timeout, every later one could be too.
  @timeout *= 2
  @end_round(:timed_out, now)
  true
}

fn Leader.end_round(edit self, take ending: Ending, now: Int) {
  require @announcement is none

  @earlier.push(Round { number: @round(), started_at: @started_at, ended_at: now, ending })
  @started_at = now
}
