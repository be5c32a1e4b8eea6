// The rules that each worker follows. A worker sees only its own state and the packets that reach
// it, and whoever drives it may call its methods in any order.
import ./answer { Goal }
import ./inbox { Inbox }
import ./leader { Leader }
import ./outbox { Outbox }
import ./rewriting { Stage }
import ./station { HoldLimit, Station, Token }
import ./steps { is_new, is_step, keeps_worth, may_send }
import ./terms { Monomial, Polynomial, Term }

pub data Packet { from: Size, to: Size, body: Body }

// A receipt only says that a packet has arrived, and nothing about the work that it leads to.
pub type Body =
  | term(number: Size, term: Term, sender_stage: Size)
  | term_receipt(number: Size)
  | token(Token)
  | token_receipt(round: Size)

// What a worker can do without being sent anything.
pub type Action = work | pass_token | check_timeout | transmit(resend_at: Int) | crash

pub type Worker {
  pub readonly id: Size,
  pub readonly stage: Size = 0,      // the latest that it has begun, counting from 0
  pub readonly pending: Polynomial,  // terms that it has yet to look at
  pub readonly settled: Polynomial,  // terms that no rule matches
  pub readonly inbox: Inbox,
  pub readonly outbox: Outbox,
  pub readonly station: Station,
  pub readonly leader: Leader?,
}
  claim @id < @inbox.from.size == @outbox.sent_to.size
  claim (@leader is not none) == (@id == 0)
  claim @outbox.waits_only_for_full_links()
  claim if @station.held is some(token) { token.stage <= @stage }

  // It never forgets that a term has arrived.
  claim every method {
    @inbox.from.size == old @inbox.from.size and every sender, arrivals in old @inbox.from {
      every number: Size {
        if arrivals.has(number) { @inbox.from[sender].has(number) }
      }
    }
  }

  // The leader only sends the current round's token, and never goes back to an earlier round.
  claim if @leader is some(leader) and @station.outgoing is some(token) {
    token.round == leader.round()
  }
  claim every method {
    if old @leader is some(before) {
      @leader is some(after) and before.earlier.is_prefix_of(after.earlier)
    }
  }

  // A token that ends its own round has overtaken all the others, so none of them is taken again.
  claim if @leader is some(leader) {
    every round in leader.earlier {
      round.ending is :timed_out or round.number <= @station.last_round
    }
  }
  claim every method { steps.keeps_verdicts(old self, self) }

// `share` is the part of the formula that this worker is responsible for.
pub fn Worker.new(
  id: Size,
  workers: Size,
  take share: Polynomial,
  timeout: Int,
  hold_limit: HoldLimit?,
) -> Worker {
  require id < workers
  claim is_new(result, id, workers)
  claim result.station.hold_limit == hold_limit

  var station = Station(hold_limit)
  if id == 0 {
    station.send(Token { round: 1, since: 0, unvisited: workers }, 0)
  }

  Worker {
    id,
    pending: share,
    settled: Polynomial(),
    inbox: Inbox(workers),
    outbox: Outbox(workers),
    station,
    leader: if id == 0 { Leader(timeout) } else { none },
  }
}

pub fn Worker.ring_size(self) -> Size { @inbox.from.size }

pub fn Worker.is_idle(self) -> Bool {
  claim if result {
    every monomial: Monomial { @pending.coefficient(monomial) == 0 }
  }

  @pending.is_empty() and not @outbox.has_backlog()
}

pub fn Worker.has_announced(self) -> Bool {
  @leader is some(leader) and leader.announcement is not none
}

// Unless a packet reaches it, it has nothing to do before this tick, which is `limit` at the
// latest.
pub fn Worker.next_duty(self, limit: Int) -> Int {
  claim result == 0 or (result <= limit and steps.may_hold_until(self, result))

  if not @pending.is_empty() or (@station.held is not none and @is_idle()) { return 0 }
  resend = min(@station.next_try() else limit, @outbox.next_try() else limit)
  timeout = if @is_token_home() { limit } else { @leader?.deadline() else limit }
  pass = @station.pass_by() else limit
  min(min(limit, pass), min(resend, timeout))
}

// Whether it's the leader, and the current round's token only waits for its own work.
fn Worker.is_token_home(self) -> Bool {
  @leader is some(leader) and @station.held?.round == leader.round()
}

// Returns the receipt for a term or a token. A repeat gets one too, since the first may be lost.
pub fn Worker.receive(edit self, take packet: Packet, stages: [Stage], now: Int) -> Packet? {
  require packet.from < @ring_size(), @stage < stages.size
  claim is_step(old self, self, old packet)
  claim every goal: Goal {
    keeps_worth(old self, self, old packet, stages[@stage].sources, goal)
  }

  claim if result is some(receipt) { may_send(self, receipt) }
  claim identical(@leader, old @leader)
  claim steps.keeps_clock(old self, self) or steps.starts_clock(old self, self, now)

  // A term is counted and added on its first arrival, and a repeat changes neither.
  claim if @stage == old @stage { identical(@settled, old @settled) }
  claim if old packet.body is :term(number, _, _) { @inbox.from[old packet.from].has(number) }
  claim if old packet.body is :term(number, term, _)
      and not (old @inbox.from)[old packet.from].has(number) {
    @inbox.received == old @inbox.received + 1 and every monomial: Monomial {
      added = if monomial == term.monomial { term.coefficient.value() } else { 0 }
      carried = if @stage == old @stage {
        0
      } else {
        terms.reordered_coefficient_in((old @settled).listed(), stages[@stage].sources, monomial)
      }

      @pending.coefficient(monomial) == (old @pending).coefficient(monomial) + carried + added
    }
  } else {
    @inbox.received == old @inbox.received
      and if @stage == old @stage { identical(@pending, old @pending) }
  }

  // A repeated term, or a token that has been overtaken, only gets its receipt.
  claim if (old packet.body is :term(_, _, _) and not steps.is_new_term(old self, old packet))
      or (old packet.body is :token(token)
        and token.round <= old @station.last_round
        and token.stage <= old @stage) {
    steps.is_unmoved(old self, self)
  }

  sender = packet.from
  match take packet.body {
    :term(number, term, sender_stage) => {
      if @inbox.accept(sender, number) {
        // A new term is of its sender's stage, since an earlier stage's have all arrived before.
        @catch_up(sender_stage, stages)
        @pending.add(term)
        @station.note_term()
      }

      return Packet { from: @id, to: sender, body: :term_receipt(number) }
    }
    :token(token) => {
      round = token.round
      @catch_up(token.stage, stages)
      @station.hold(token, now)
      return Packet { from: @id, to: sender, body: :token_receipt(round) }
    }
    :term_receipt(number) => @outbox.confirm(sender, number)
    :token_receipt(round) => @station.confirm(round)
  }

  none
}

// Begins a stage, unless it already has. The terms that it had settled are its share of that
// stage's formula.
fn Worker.catch_up(edit self, stage: Size, stages: [Stage]) {
  require stage < stages.size

  if stage <= @stage { return }
  @stage = stage
  @pending.add_reordered(@settled.terms(), stages[stage].sources)
  @settled = Polynomial()
}

// Returns the packet that it sends, if any.
pub fn Worker.act(edit self, action: Action, stages: [Stage], now: Int) -> Packet? {
  require @stage < stages.size
  claim is_step(old self, self, none)
  claim every goal: Goal {
    if (old self).is_idle() or goal.rules == stages[old @stage].rules {
      keeps_worth(old self, self, none, stages[@stage].sources, goal)
    }
  }

  claim if succeeds and result is some(packet) { may_send(self, packet) }
  claim steps.keeps_to(stages.size, old self, self)
  claim steps.keeps_clock(old self, self)
  claim if action is :pass_token { steps.may_hold_until(self, now + 1) }
  claim if action is :crash { @station.held is none }

  match action {
    :work => @work(stages[@stage])
    :pass_token => @pass_token(stages, now)
    :check_timeout => @check_timeout(now)
    :transmit(resend_at) => return @transmit(now, resend_at)
    :crash => @crash()
  }

  none
}

// Rewrites one term, and sends each part to its owner. The hardest goes first, which gives the
// simpler ones time to meet their like terms.
pub fn Worker.work(edit self, stage: Stage) {
  claim is_step(old self, self, none)

  // Nothing is lost, even if the rewrite fails.
  claim every goal: Goal {
    if goal.rules == stage.rules { keeps_worth(old self, self, none, stage.sources, goal) }
  }

  term = @pending.take_hardest() else return
  rewritten = rewriting.rewrite(stage, term) catch e {
    @pending.add(term)  // The worker mustn't pass for idle.
    fail e
  }

  parts = take rewritten else {
    @settled.add(term)
    return
  }

  @hand_out(parts, stage.places)
}

fn Worker.hand_out(edit self, take parts: List<Term>, places: [Size]) {
  // Each part is kept or posted exactly once. With no rules, a worth is just a coefficient.
  claim every goal: Goal {
    @pending.worth(goal) + @outbox.posted_worth(goal)
      == (old @pending).worth(goal) + (old @outbox).posted_worth(goal) + goal.total(old parts)
  }

  for part in take parts {
    owner = rewriting.owner(part.monomial, places, @ring_size())
    if owner == @id { @pending.add(part) } else { @outbox.post(owner, part) }
  }
}

// An active worker keeps the token until it's idle, or has held it for as long as it may.
pub fn Worker.pass_token(edit self, stages: [Stage], now: Int) {
  require @stage < stages.size
  claim is_step(old self, self, none)
  claim steps.keeps_to(stages.size, old self, self)

  if not @is_idle() and not @station.must_pass(now) { return }
  token = @station.stamp(@outbox.sent, @inbox.received, is_busy: not @is_idle()) else return
  edit leader = @leader else {
    @station.send(token, now)
    return
  }

  match leader.judge(token, now, is_last_stage: @stage + 1 == stages.size) {
    :nothing => {}
    :round => start_round(edit @station, leader, @stage, @inbox.from.size, now)
    :stage => {
      start_round(edit @station, leader, @stage + 1, @inbox.from.size, now)
      @catch_up(@stage + 1, stages)
    }
  }
}

pub fn Worker.check_timeout(edit self, now: Int) {
  claim is_step(old self, self, none)

  // A token is replaced only along with its round.
  claim @station.outgoing == old @station.outgoing
    or (old @leader is some(before)
      and @leader is some(after)
      and after.round() == before.round() + 1)

  if @is_token_home() { return }
  edit leader = @leader else return
  if leader.check_timeout(now) {
    start_round(edit @station, leader, @stage, @inbox.from.size, now)
  }
}

// The leader is the last stop, so a round that has passed it has passed every worker.
fn start_round(edit station: Station, leader: Leader, stage: Size, workers: Size, now: Int) {
  station.send(
    Token { round: leader.round(), since: station.last_round, unvisited: workers, stage },
    now,
  )
}

// Returns the next packet that's due. Unless its receipt comes, it's due again at `resend_at`.
pub fn Worker.transmit(edit self, now: Int, resend_at: Int) -> Packet? {
  claim is_step(old self, self, none)
  claim if result is some(packet) { may_send(self, packet) }

  // Resending a term doesn't count it again, and repeats both its number and its contents.
  claim @outbox.sent == old @outbox.sent and @outbox.unconfirmed == old @outbox.unconfirmed
  claim if result is some(packet) and packet.body is :term(number, term, _) {
    @outbox.unconfirmed.get((packet.to, number)) == term
  }

  if @station.next_token(now, resend_at) is some(token) {
    return Packet { from: @id, to: token.unvisited - 1, body: :token(token) }
  }

  letter = try @outbox.next_letter(now, resend_at)
  Packet { from: @id, to: letter.to, body: :term(letter.number, letter.term, @stage) }
}

// A worker that goes down loses the token that it holds, and keeps everything else.
pub fn Worker.crash(edit self) {
  claim is_step(old self, self, none)

  @station.lose_token()
}
