// Words the result of a run, as it goes.
import ./journey { Summary, Whereabouts }
import ./leader { Round }
import ./network { Traffic }
import ./problem
import ./simulation { Simulation }
import ./station { Token }
import ./terms { Term }
import ./tracker { Story }

pub type Report {
  listed: Size = 0,  // how many rounds it has printed

  // A token counts from the start of the run. Each term of an earlier stage was both sent and
  // received, so taking those off both counts leaves this stage's.
  earlier_terms: Int = 0,
}

pub fn Report.new() -> Report { Report {} }

// Prints the rounds that have ended since it was last called. Their lines have to be final. They
// are if the latest didn't time out, since its token has overtaken the others, or if the run is
// over.
pub fn Report.list_rounds(edit self, simulation: Simulation, print: fn(Str)) {
  for round in simulation.cluster.leader().rounds_after(@listed) {
    title = heading(round.number, round.started_at, round.ended_at)
    print("{title}: {outcome(round, @earlier_terms, simulation)}\n")
    if round.ending is :finished_stage(token) { @earlier_terms = token.sent }
    @listed += 1
  }
}

// Prints the rest, once the run is over. Coefficients are shown only after an announcement, since
// until then they could still change.
pub fn Report.finish(edit self, simulation: Simulation, symbols: [Text], print: fn(Str)) {
  claim if not simulation.cluster.workers[0].has_announced() { coefficients never called }

  @list_rounds(simulation, print)
  leader = simulation.cluster.leader()
  stages = simulation.cluster.stages.size
  if leader.announcement is some(announced) {
    title = heading(leader.round(), leader.started_at, announced.tick)
    print("{title}: {completion(announced.token, @earlier_terms, stages)}\n\n")
    print(coefficients(simulation.cluster.settled(), symbols))
  } else {
    stage = if stages == 1 {
      ""
    } else {
      ", in {stage_name(simulation.cluster.workers[0].stage, stages)}"
    }

    print(
      "Round {leader.round()}, from tick {leader.started_at}: the run was stopped first{stage}\n"
    )
  }

  print("\n{traffic_line(simulation.network.traffic)}")
}

fn heading(round: Size, from: Int, to: Int) -> Text { "Round {round}, ticks {from}-{to}" }

fn stage_name(stage: Size, stages: Size) -> Text { "stage {stage + 1} of {stages}" }

fn completion(token: Token, earlier_terms: Int, stages: Size) -> Text {
  stage = if stages == 1 { "" } else { " {stage_name(token.stage, stages)}" }
  counted = (token.sent - earlier_terms).with_noun("term", "terms")
  "finished{stage}: {counted} sent and received, and nobody was woken"
}

fn outcome(round: Round, earlier_terms: Int, simulation: Simulation) -> Text {
  match round.ending {
    :inconclusive(token) => "inconclusive: {doubts(token, earlier_terms).join("; ")}"
    :finished_stage(token) => completion(token, earlier_terms, simulation.cluster.stages.size)
    :timed_out => timed_out(simulation.story(round.number) else panic("every timeout is tracked"))
  }
}

fn doubts(token: Token, earlier_terms: Int) -> List<Text> {
  var found = List<Text>()
  if token.sent != token.received {
    sent = (token.sent - earlier_terms).with_noun("term", "terms")
    found.push("counted {sent} sent but {(token.received - earlier_terms).with_commas()} received")
  }

  if not token.woken.is_empty() {
    since = if token.since == 0 { "the start" } else { "round {token.since}" }
    found.push("{who_was(token.woken)} woken since {since}")
  }

  if found.is_empty() { found.push("{who_was(token.busy)} still busy") }
  found
}

fn who_was(workers: [Size]) -> Text {
  var numbers = ""
  for at, worker in workers.sorted() {
    if at > 0 { numbers.add(", ") }
    numbers.add("{worker}")
  }

  if workers.size == 1 { "worker {numbers} was" } else { "workers {numbers} were" }
}

fn timed_out(story: Story) -> Text {
  replaced = "timed out: {travels(story.summary)}"
  comeback = story.comeback else return replaced
  looks = if comeback.looked_conclusive { " looking conclusive," } else { "" }
  "{replaced}; it came back at tick {comeback.tick}{looks} and was ignored"
}

fn travels(summary: Summary) -> Text {
  end = "the token was {whereabouts(summary.end)}"
  stay = summary.longest else return end
  "{end}, after {stay.ticks.with_noun("tick", "ticks")} {whereabouts(stay.place)}"
}

fn whereabouts(place: Whereabouts) -> Text {
  match place {
    :held_by(worker) => "held by worker {worker}, which was busy"
    :lost_by(worker) => "lost when worker {worker} went down"
    :waiting_for(worker) => "waiting for worker {worker}, which was down"
    :on_its_way_to(worker) => "on its way to worker {worker}"
  }
}

fn coefficients(answer: [Term], symbols: [Text]) -> Text {
  if answer.is_empty() { return "Final coefficients: none, since the formula is 0\n" }

  numbers = answer.map(term => "{term.coefficient}")
  width = numbers.map(number => number.size).max() else panic("there's a term")
  var text = "Final coefficients:\n"
  for at, term in answer {
    text.add("  {numbers[at].pad_start(width)}  {problem.monomial_text(term.monomial, symbols)}\n")
  }

  text
}

fn traffic_line(traffic: Traffic) -> Text {
  sent = "{traffic.packets.with_noun("packet", "packets")} sent"
  faults = "{traffic.duplicated.with_commas()} duplicated, {traffic.lost.with_commas()} lost"
  repeats = traffic.repeated_terms.with_noun("repeated term", "repeated terms")
  "Network: {sent}, {faults}; {repeats} ignored\n"
}
