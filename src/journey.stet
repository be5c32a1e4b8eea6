// Counts the ticks that one round's token spends in each place, to explain its timeout.

// Where a token is. The leader can't know this, but the simulation can.
pub type Whereabouts = held_by(Size) | lost_by(Size) | waiting_for(Size) | on_its_way_to(Size)

// All the ticks in one place, however often the token left it in between.
pub data Stay { place: Whereabouts, ticks: Int }

// `longest` is none unless the token spent more ticks somewhere else than where it ended.
pub data Summary { end: Whereabouts, longest: Stay? = none }

pub type Journey {
  place: Whereabouts,
  since: Int,                              // the first tick of its present stay there
  earlier: Map<Whereabouts, Int> = Map(),  // the ticks before that, in the order of first reaching
}

// The token is in `place` at the end of its round's first tick.
pub fn Journey.new(place: Whereabouts, tick: Int) -> Journey { Journey { place, since: tick } }

// The token is in `place` at the end of `tick`. It didn't move in any ticks that were skipped.
pub fn Journey.note(edit self, place: Whereabouts, tick: Int) {
  require tick > @since

  if place == @place { return }
  @earlier.get_or_insert(@place, 0) += tick - @since
  @place = place
  @since = tick
}

// Sums up the journey as far as the end of `tick`.
pub fn Journey.summary(self, tick: Int) -> Summary {
  require tick >= @since

  var most = (@earlier.get(@place) else 0) + (tick - @since + 1)
  var longest: Stay? = none
  for place, ticks in @earlier {
    if ticks > most {
      most = ticks
      longest = Stay { place, ticks }
    }
  }

  Summary { end: @place, longest }
}
