// Tells a term's first arrival from its repeats. Each sender numbers its terms for each receiver
// from 0, and they may arrive in any order.

// The numbers that have arrived from one sender: all those below `first_gap`, and those that are
// true in `marks`, which starts there. So the memory that's kept doesn't grow with the run.
pub type Arrivals { first_gap: Size = 0, marks: Deque<Bool> = Deque() }

pub spec fn Arrivals.has(self, number: Int) -> Bool {
  number < @first_gap or (number < @horizon() and @marks.items()[number - @first_gap])
}

pub spec fn Arrivals.count(self) -> Int { @first_gap + @marks.items().count(is_here => is_here) }

// No number from here on has arrived.
pub spec fn Arrivals.horizon(self) -> Int { @first_gap + @marks.items().size }

pub proof fn count_shows_gaps(arrivals: Arrivals) {
  claim arrivals.count() <= arrivals.horizon()
  claim if arrivals.count() == arrivals.horizon() {
    every number in 0..arrivals.horizon() { arrivals.has(number) }
  }
}

fn Arrivals.note(edit self, number: Size) -> Bool {
  claim result == not (old self).has(number)
  claim every n: Size { @has(n) == (n == number or (old self).has(n)) }
  claim @count() == (old self).count() + Int(result)
  claim @horizon() == max((old self).horizon(), number + 1)

  if number < @first_gap { return false }
  while @marks.size <= number - @first_gap { @marks.push_back(false) }
  if @marks[number - @first_gap] { return false }
  @marks.set(number - @first_gap, true)
  while @marks.first() == true {
    @marks.pop_front()
    @first_gap += 1
  }

  true
}

pub type Inbox { pub readonly from: List<Arrivals>, pub readonly received: Int = 0 }
  claim @received == @from.sum(arrivals => arrivals.count())

pub fn Inbox.new(workers: Size) -> Inbox {
  claim result.from.size == workers and result.received == 0
  claim every arrivals in result.from { arrivals.horizon() == 0 }

  Inbox { from: List.filled(workers, Arrivals {}) }
}

// Returns true the first time that it's given a sender's number, and never again.
pub fn Inbox.accept(edit self, sender: Size, number: Size) -> Bool {
  require sender < @from.size
  claim result == not (old @from)[sender].has(number)
  claim @received == old @received + Int(result)
  claim @from.size == old @from.size
  claim every other in 0..@from.size { other == sender or @from[other] == (old @from)[other] }
  claim every n: Size {
    @from[sender].has(n) == (n == number or (old @from)[sender].has(n))
  }

  claim @from[sender].horizon() == max((old @from)[sender].horizon(), number + 1)

  is_new = @from[sender].note(number)
  if is_new { @received += 1 }
  is_new
}
