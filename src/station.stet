// Safra's token, and what each worker does with it. The token visits the workers from the last to
// the first.
//
// In the textbook's version, a worker turns black when it receives a term, and the token turns it
// white again. That's unsafe once tokens are replaced, because an old token that's still traveling
// could wipe a mark that its replacement needs to see. So here nothing is wiped. A worker remembers
// how recently it was woken, and each token says how far back to look.

pub data Token {
  round: Size,
  since: Size,      // a round that had visited every worker before this one began, or 0
  unvisited: Size,  // the workers below this number have yet to see it
  stage: Size = 0,  // worker 0's, when the round began
  sent: Int = 0,    // by the workers that it has visited, since the run began
  received: Int = 0,
  woken: List<Size> = [],  // those of them that received a term after round `since` had passed
  busy: List<Size> = [],   // those of them that were still active as they passed it on
}

// Whether the token has been all the way around, and shows that no work is left. A worker can be
// busy with terms of its own, which neither the counts nor `woken` would show.
pub fn Token.is_conclusive(self) -> Bool {
  @unvisited == 0 and @sent == @received and @woken.is_empty() and @busy.is_empty()
}

// The most ticks for which a worker may hold a token.
pub type HoldLimit = Int where 0 <= it <= 1_000_000

pub type Station {
  pub readonly hold_limit: HoldLimit?,
  pub readonly last_round: Size = 0,       // the latest round that has passed this worker
  pub readonly woken_after: Size? = none,  // what `last_round` was when its latest term came
  pub readonly held: Token? = none,        // waiting for this worker to be idle, or for the limit
  pub readonly taken_at: Int = 0,          // when it took that token
  pub readonly outgoing: Token? = none,    // sent on, with no receipt yet
  resend_at: Int = 0,
}
  claim if @held is some(token) { token.round > @last_round and token.unvisited > 0 }
  claim if @outgoing is some(token) { token.unvisited > 0 }
  claim if @woken_after is some(round) { round <= @last_round }

pub fn Station.new(hold_limit: HoldLimit? = none) -> Station { Station { hold_limit } }

pub fn Station.note_term(edit self) { @woken_after = @last_round }

pub fn Station.was_woken_since(self, round: Size) -> Bool {
  @woken_after is some(after) and after >= round
}

// Ignores a repeat, and a token that a newer one has overtaken.
pub fn Station.hold(edit self, take token: Token, now: Int) {
  require token.unvisited > 0

  if token.round > (@held?.round else @last_round) {
    @held = token
    @taken_at = now
  }
}

// The tick in which it has to give up the token that it holds, however busy its worker is.
pub fn Station.pass_by(self) -> Int? {
  if @held is none { none } else { @taken_at + (try @hold_limit) }
}

pub fn Station.must_pass(self, now: Int) -> Bool { @pass_by() is some(tick) and tick <= now }

pub fn Station.lose_token(edit self) { @held = none }

// Adds a worker's counts and recent activity to the token that it holds, and gives that up.
pub fn Station.stamp(edit self, sent: Int, received: Int, is_busy: Bool) -> Token? {
  var token = try @held.take()
  token.unvisited -= 1
  token.sent += sent
  token.received += received
  if @was_woken_since(token.since) { token.woken.push(token.unvisited) }
  if is_busy { token.busy.push(token.unvisited) }
  @last_round = token.round
  token
}

// An earlier token that's still waiting for its receipt has been replaced, so it's given up.
pub fn Station.send(edit self, take token: Token, now: Int) {
  require token.unvisited > 0

  @outgoing = token
  @resend_at = now
}

pub fn Station.confirm(edit self, round: Size) {
  if @outgoing?.round == round { @outgoing = none }
}

pub fn Station.next_try(self) -> Int? {
  if @outgoing is none { none } else { @resend_at }
}

// Returns the token if it's due to be sent or resent, and schedules its next try. If only timeouts
// made up for lost packets, a token would almost never get around a large ring.
pub fn Station.next_token(edit self, now: Int, resend_at: Int) -> Token? {
  if @outgoing is none or now < @resend_at { return none }
  @resend_at = resend_at
  @outgoing
}
