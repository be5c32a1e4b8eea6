// Words the result of a run, as it goes.
import ./journey { Summary, Whereabouts }
import ./leader { Round }
import ./network { Traffic }
import ./problem
import ./simulation { Simulation }
import ./station { Token }
import ./terms { Term }
import ./tracker { Story }

pub type Report {
  stages: Size,            // how many the problem has
  listed: Size = 0,        // how many rounds it has printed
  earlier_terms: Int = 0,  // how many terms were sent in the stages that those rounds finished
}

pub fn Report.new(stages: Size) -> Report { Report { stages } }

// Prints the rounds that have ended since it was last called. Call it only when their lines are
// final, as they are in a simulation's `on_lines_final`.
pub fn Report.list_rounds(edit self, simulation: Simulation, print: fn(Str)) {
  for round in simulation.cluster.leader().rounds_after(@listed) {
    title = heading(round.number, round.started_at, round.ended_at)
    print("{title}: {@outcome(round, simulation)}\n")
    if round.ending is :finished_stage(token) { @earlier_terms = token.sent }
    @listed += 1
  }
}

// Prints the rest, once the run is over. Coefficients are shown only after an announcement, since
// until then they could still change.
pub fn Report.finish(edit self, simulation: Simulation, order: [Text], print: fn(Str)) {
  claim if not simulation.cluster.workers[0].has_announced() { coefficients never called }

  @list_rounds(simulation, print)
  leader = simulation.cluster.leader()
  if leader.announcement is some(announced) {
    title = heading(leader.round(), leader.started_at, announced.tick)
    print("{title}: {@finished(announced.token)}\n\n")
    print(coefficients(simulation.cluster.settled(), order))
  } else {
    title = "Round {leader.round()}, from tick {leader.started_at}"
    stage = @stage_suffix(", in ", simulation.cluster.workers[0].stage)
    print("{title}: the run was stopped first{stage}\n")
  }

  print("\n{traffic_line(simulation.network.traffic)}")
}

fn heading(round: Size, from: Int, to: Int) -> Text { "Round {round}, ticks {from}-{to}" }

fn Report.outcome(self, round: Round, simulation: Simulation) -> Text {
  match round.ending {
    :inconclusive(token) => "inconclusive: {@doubts(token).join("; ")}"
    :finished_stage(token) => @finished(token)
    :timed_out => timed_out(simulation.story(round.number) else panic("every timeout is tracked"))
  }
}

// A problem's only stage goes unnamed.
fn Report.stage_suffix(self, separator: Str, stage: Size) -> Text {
  if @stages == 1 { "" } else { "{separator}stage {stage + 1} of {@stages}" }
}

// A token counts from the start of the run. Each term of an earlier stage was both sent and
// received, so taking those off either count leaves this stage's.
fn Report.in_this_stage(self, count: Int) -> Int { count - @earlier_terms }

fn Report.finished(self, token: Token) -> Text {
  stage = @stage_suffix(" ", token.stage)
  counted = @in_this_stage(token.sent).with_noun("term", "terms")
  "finished{stage}: {counted} sent and received, and nobody was woken"
}

fn Report.doubts(self, token: Token) -> List<Text> {
  var found = List<Text>()
  if token.sent != token.received {
    sent = @in_this_stage(token.sent).with_noun("term", "terms")
    received = @in_this_stage(token.received).with_commas()
    found.push("counted {sent} sent but {received} received")
  }

  if not token.woken.is_empty() {
    since = if token.since == 0 { "the start" } else { "round {token.since}" }
    found.push("{who_was(token.woken)} woken since {since}")
  }

  if found.is_empty() { found.push("{who_was(token.busy)} still busy") }
  found
}

fn who_was(workers: [Size]) -> Text {
  var numbers = ""
  for at, worker in workers.sorted() {
    if at > 0 { numbers.add(", ") }
    numbers.add("{worker}")
  }

  if workers.size == 1 { "worker {numbers} was" } else { "workers {numbers} were" }
}

fn timed_out(story: Story) -> Text {
  replaced = "timed out: {travels(story.summary)}"
  comeback = story.comeback else return replaced
  looks = if comeback.looked_conclusive { " looking conclusive," } else { "" }
  "{replaced}; it came back at tick {comeback.tick}{looks} and was ignored"
}

fn travels(summary: Summary) -> Text {
  end = "the token was {whereabouts(summary.end)}"
  stay = summary.longest else return end
  "{end}, after {stay.ticks.with_noun("tick", "ticks")} {whereabouts(stay.place)}"
}

fn whereabouts(place: Whereabouts) -> Text {
  match place {
    :held_by(worker) => "held by worker {worker}, which was busy"
    :lost_by(worker) => "lost when worker {worker} went down"
    :waiting_for(worker) => "waiting for worker {worker}, which was down"
    :on_its_way_to(worker) => "on its way to worker {worker}"
  }
}

fn coefficients(answer: [Term], order: [Text]) -> Text {
  if answer.is_empty() { return "Final coefficients: none, since the formula is 0\n" }

  numbers = answer.map(term => "{term.coefficient}")
  width = numbers.map(number => number.size).max() else panic("there's a term")
  var text = "Final coefficients:\n"
  for at, term in answer {
    text.add("  {numbers[at].pad_start(width)}  {problem.monomial_text(term.monomial, order)}\n")
  }

  text
}

fn traffic_line(traffic: Traffic) -> Text {
  sent = "{traffic.packets.with_noun("packet", "packets")} sent"
  faults = "{traffic.duplicated.with_commas()} duplicated, {traffic.lost.with_commas()} lost"
  repeats = traffic.repeated_terms.with_noun("repeated term", "repeated terms")
  "Network: {sent}, {faults}; {repeats} ignored\n"
}
