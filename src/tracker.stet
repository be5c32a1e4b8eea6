// Gathers the story of each token that times out, which is all that its round's line tells. The
// simulation calls the `note_` methods as things happen. No worker could see all of that, and
// nothing here affects the run.
import ./cluster { Cluster }
import ./conditions { Conditions }
import ./journey { Journey, Summary, Whereabouts }
import ./leader { Leader }
import ./worker { Packet, Worker }

// Where a token was until it was replaced, and what became of it afterward.
pub data Story { summary: Summary, comeback: Comeback? }

pub data Comeback { tick: Int, looked_conclusive: Bool }

pub type Tracker {
  journey: Journey,                      // of the current round's token
  lost_tokens: Map<Size, Size> = Map(),  // the last worker to crash with each round's token

  // For each worker, the newest round whose token was put on the wire to it, and when the last of
  // those copies arrives. The wire holds too many terms to search at every tick.
  last_copies: List<(Size, Int)>,

  // For each round that timed out, where its token had been, and when that first got home.
  overdue: Map<Size, Summary> = Map(),
  came_back: Map<Size, Int> = Map(),
}

pub spec fn Tracker.agrees_on(self, round: Size, other: Tracker) -> Bool {
  @overdue.get(round) == other.overdue.get(round)
    and @came_back.get(round) == other.came_back.get(round)
}

pub fn Tracker.new(conditions: Conditions) -> Tracker {
  Tracker {
    journey: Journey(:on_its_way_to(conditions.workers - 1), 0),
    last_copies: List.filled(conditions.workers, (Size(0), 0)),
  }
}

// Returns none unless that round has timed out.
pub fn Tracker.story(self, round: Size, leader: Leader) -> Story? {
  summary = try @overdue.get(round)
  tick = @came_back.get(round) else return Story { summary, comeback: none }

  // A token isn't judged if a newer one, or a crash, takes it away while worker 0 is still busy.
  looked_conclusive = leader.late.get(round) is some(token) and token.is_conclusive()
  Story { summary, comeback: Comeback { tick, looked_conclusive } }
}

// The worker is about to go down.
pub fn Tracker.note_crash(edit self, member: Worker) {
  if member.station.held is some(token) { @lost_tokens[token.round] = member.id }
}

// The packet's last copy will arrive at tick `arrival`.
pub fn Tracker.note_sent(edit self, packet: Packet, arrival: Int) {
  if packet.body is :token(token) and (token.round, arrival) > @last_copies[packet.to] {
    @last_copies[packet.to] = (token.round, arrival)
  }
}

// A packet has just been delivered. The next could take the place of a token that it brought home.
pub fn Tracker.note_delivery(edit self, cluster: Cluster, now: Int) {
  if cluster.workers[0].station.held?.round is some(round) and round < cluster.leader().round() {
    _ = @came_back.get_or_insert(round, now)
  }
}

// The round's token has been replaced, and was in `place` just before that.
pub fn Tracker.note_timeout(
  edit self,
  round: Size,
  place: Whereabouts,
  conditions: Conditions,
  now: Int,
) {
  // Worker 0 can replace a token only once it's back, so its outage is always over by the timeout.
  // To explain that timeout, stop where the token was left by the outage's last tick.
  if conditions.is_down(0, now - 1) {
    @overdue[round] = @journey.summary(now - 1)
  } else {
    @journey.note(place, now)
    @overdue[round] = @journey.summary(now)
  }
}

// The token stays where it is now through any ticks that are skipped, since no packet arrives in
// those, and no outage begins or ends.
pub fn Tracker.note_end_of_tick(edit self, cluster: Cluster, conditions: Conditions, now: Int) {
  if cluster.leader().announcement is not none { return }

  place = @find_token(cluster, conditions, now)
  if cluster.leader().started_at == now {
    @journey = Journey(place, now)
  } else {
    @journey.note(place, now)
  }
}

// Where the current round's token is, once this tick's packets have arrived. It's asked in every
// tick, and is inline because a call would add 3% to the simplest ones.
pub inline fn Tracker.find_token(
  self,
  cluster: Cluster,
  conditions: Conditions,
  now: Int,
) -> Whereabouts {
  round = cluster.leader().round()
  next_stop = cluster.workers.find_last_where(member => member.station.last_round < round)
    else panic("the round hasn't passed the leader")
  if cluster.workers[next_stop].station.held?.round == round { return :held_by(next_stop) }

  // A token outlives its holder's crash if there's another copy on the wire, or one to be resent.
  last_stop = (next_stop + 1) % cluster.workers.size
  is_resent = cluster.workers[last_stop].station.outgoing?.round == round
  (newest_round, arrival) = @last_copies[next_stop]
  is_on_wire = newest_round == round and arrival > now
  if @lost_tokens.get(round) == next_stop and not is_resent and not is_on_wire {
    :lost_by(next_stop)
  } else if conditions.is_down(next_stop, now) {
    :waiting_for(next_stop)
  } else if conditions.is_down(last_stop, now) and not is_on_wire {
    :waiting_for(last_stop)
  } else {
    :on_its_way_to(next_stop)
  }
}
