// Numbers the terms that a worker sends, and resends each until its receipt comes.
import ./answer { Goal }
import ./terms { Polynomial, Term }

// The most terms that are being sent to one receiver at a time. The rest wait for their turn, or
// else a worker that's down would be sent all of them again and again.
const link_limit = 64

pub data Letter { to: Size, number: Size, term: Term }

type Due { tick: Int, to: Size, number: Size }

Due is Ordered

pub type Outbox {
  pub readonly sent_to: List<Size>,
  pub readonly sent: Int = 0,
  pub readonly unconfirmed: Map<(Size, Size), Term> = Map(),  // by receiver and number
  in_flight: List<Size>,  // how many of those are for each receiver
  schedule: Heap<Due> = Heap(),

  // The terms that are waiting for their turn, by receiver. Like terms have to combine here, or a
  // slow link would keep them apart, and the work would grow exponentially.
  backlog: Map<Size, Polynomial> = Map(),

  // Every term that was ever sent, by receiver and number.
  pub readonly history: ProofOnly<List<List<Term>>>,
}
  claim @sent == @sent_to.sum()
  claim every key, _ in @unconfirmed { key.0 < @sent_to.size and key.1 < @sent_to[key.0] }
  claim @history.size == @sent_to.size
    and every to, count in @sent_to { @history[to].size == count }
  claim every key, term in @unconfirmed { @has_sent(key.0, key.1, term) }

  // An unconfirmed term always has another try coming.
  claim every key, _ in @unconfirmed {
    any due in @schedule.items() { due.to == key.0 and due.number == key.1 }
  }

  // A link never has more than its limit in flight.
  claim @in_flight.size == @sent_to.size and every to, count in @in_flight {
    count <= link_limit and count == @unconfirmed.entry_list().count(entry => entry.key.0 == to)
  }

  // A number never changes its meaning.
  claim every method {
    @history.size == old @history.size
      and every to in 0..@history.size { (old @history)[to].is_prefix_of(@history[to]) }
  }

  // Counts never fall.
  claim every method {
    @sent >= old @sent
      and @sent_to.size == old @sent_to.size
      and every to in 0..@sent_to.size { @sent_to[to] >= (old @sent_to)[to] }
  }

pub fn Outbox.new(workers: Size) -> Outbox {
  claim result.sent_to.size == workers and result.sent == 0
  claim every count in result.sent_to { count == 0 }
  claim not result.has_backlog()

  Outbox {
    sent_to: List.filled(workers, Size(0)),
    in_flight: List.filled(workers, Size(0)),
    history: proof_only(range_list(0, workers).map(_ => List<Term>())),
  }
}

pub spec fn Outbox.has_sent(self, to: Int, number: Int, term: Term) -> Bool {
  0 <= to < @history.size and 0 <= number < @history[to].size and @history[to][number] == term
}

pub spec fn Outbox.is_confirmed(self, to: Size, number: Size) -> Bool {
  to < @sent_to.size and number < @sent_to[to] and not @unconfirmed.has((to, number))
}

pub spec fn Outbox.sent_worth(self, goal: Goal) -> Int { @history.sum(link => goal.total(link)) }

pub spec fn Outbox.backlog_worth(self, goal: Goal) -> Int {
  @backlog.entry_list().sum(entry => entry.value.worth(goal))
}

// All that was ever posted has either been sent or is still waiting.
pub spec fn Outbox.posted_worth(self, goal: Goal) -> Int {
  @sent_worth(goal) + @backlog_worth(goal)
}

// A term in the backlog hasn't been counted as sent, so its worker still has work to do.
pub fn Outbox.has_backlog(self) -> Bool { not @backlog.is_empty() }

// Each backlog has receipts to come that will move it along. Worker claims this, and Outbox
// doesn't, since it's false as `confirm` calls `send`.
pub spec fn Outbox.waits_only_for_full_links(self) -> Bool {
  every to, waiting in @backlog { @in_flight.get(to) == link_limit and not waiting.is_empty() }
}

pub fn Outbox.post(edit self, to: Size, take term: Term) {
  require to < @sent_to.size
  claim if (old self).waits_only_for_full_links() { @waits_only_for_full_links() }
  claim every goal: Goal {
    @posted_worth(goal) == (old self).posted_worth(goal) + goal.worth(old term)
  }

  if @in_flight[to] < link_limit {
    @send(to, term)
  } else {
    edit waiting = @backlog.get_or_insert_by(to, () => Polynomial())
    waiting.add(term)
    if waiting.is_empty() { _ = @backlog.swap_remove(to) }
  }
}

// A term is counted here, once, however often it's transmitted later.
fn Outbox.send(edit self, to: Size, take term: Term) {
  require to < @sent_to.size
  proved require @in_flight[to] < link_limit
  claim @sent == old @sent + 1
  claim @sent_to == (old @sent_to).with_item_at(to, (old @sent_to)[to] + 1)
  claim every goal: Goal {
    @sent_worth(goal) == (old self).sent_worth(goal) + goal.worth(old term)
  }

  // It gets a number of its own, and no earlier term's number changes its meaning.
  claim @unconfirmed.get((to, (old @sent_to)[to])) == old term
  claim every key, earlier in old @unconfirmed { @unconfirmed.get(key) == earlier }

  number = @sent_to[to]
  @sent_to[to] += 1
  @sent += 1
  @in_flight[to] += 1
  @history = proof_only(@history.with_item_at(to, @history[to] + [term]))
  @unconfirmed[(to, number)] = term
  @schedule.push(Due { tick: 0, to, number }, (a, b) => a < b)
}

// The first receipt for a term makes room for the hardest one that's waiting.
pub fn Outbox.confirm(edit self, to: Size, number: Size) {
  claim if (old self).waits_only_for_full_links() { @waits_only_for_full_links() }
  claim every goal: Goal { @posted_worth(goal) == (old self).posted_worth(goal) }
  claim if not (old self).has_backlog() {
    @sent == old @sent and @sent_to == old @sent_to and not @has_backlog()
  }

  if @unconfirmed.swap_remove((to, number)) is none { return }
  @in_flight[to] -= 1

  edit waiting = @backlog.get(to) else return
  next = waiting.take_hardest() else panic("an empty backlog is removed")
  if waiting.is_empty() { _ = @backlog.swap_remove(to) }
  @send(to, next)
}

// No letter is due before this tick.
pub fn Outbox.next_try(self) -> Int? { @schedule.peek()?.tick }

// Returns a letter that's due to be sent or resent, and schedules its next try.
pub fn Outbox.next_letter(edit self, now: Int, resend_at: Int) -> Letter? {
  claim @sent == old @sent and @sent_to == old @sent_to and @unconfirmed == old @unconfirmed
  claim if result is some(letter) { @unconfirmed.get((letter.to, letter.number)) == letter.term }

  while @schedule.peek() is some(first) and first.tick <= now {
    due = @schedule.pop((a, b) => a < b) else panic("it has a first item")
    if @unconfirmed.get((due.to, due.number)) is some(term) {
      @schedule.push(Due { ..due, tick: resend_at }, (a, b) => a < b)
      return Letter { to: due.to, number: due.number, term }
    }
  }

  none
}
