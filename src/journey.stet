// Counts the ticks that one round's token spends in each place, to explain its timeout.

// Where a token is. The leader can't know this, but the simulation can.
pub type Whereabouts = held_by(Size) | lost_by(Size) | waiting_for(Size) | on_its_way_to(Size)

// All the ticks in one place, however often the token left it in between.
pub data Stay { place: Whereabouts, ticks: Int }

// `longest` is none unless the token spent more ticks somewhere else than where it ended.
pub data Summary { end: Whereabouts, longest: Stay? = none }

pub type Journey {
  place: Whereabouts,
  since: Int,                              // the first tick of its present stay there
  earlier: Map<Whereabouts, Int> = Map(),  // the ticks before that, in the order of first reaching

  // Where it was at the end of each of those ticks.
  diary: ProofOnly<List<Whereabouts>> = proof_only([]),
}
  claim every place: Whereabouts { (@earlier.get(place) else 0) == ticks_in(@diary, place) }
  claim every place: Whereabouts { @earlier.has(place) == @diary.has(place) }
  claim every j in 0..@earlier.size {
    every i in 0..j {
      first_tick(@diary, @earlier.key_at(i)) < first_tick(@diary, @earlier.key_at(j))
    }
  }

spec fn ticks_in(places: [Whereabouts], place: Whereabouts) -> Int {
  places.count(other => other == place)
}

spec fn first_tick(places: [Whereabouts], place: Whereabouts) -> Int {
  places.find(place) else places.size
}

// Where the token is at the end of each tick up to `tick`, if it doesn't move again.
spec fn Journey.places(self, tick: Int) -> [Whereabouts] {
  @diary + repeated(@place, tick - @since + 1)
}

spec fn repeated(place: Whereabouts, ticks: Int) -> [Whereabouts] {
  claim every other: Whereabouts {
    ticks_in(result, other) == if other == place { max(ticks, 0) } else { 0 }
  }

  if ticks <= 0 { [] } else { repeated(place, ticks - 1) + [place] }
}

// The token is in `place` at the end of its round's first tick.
pub fn Journey.new(place: Whereabouts, tick: Int) -> Journey {
  claim result.places(tick) == [place]

  Journey { place, since: tick }
}

// The token is in `place` at the end of `tick`. It didn't move in any ticks that were skipped.
pub fn Journey.note(edit self, place: Whereabouts, tick: Int) {
  require tick > @since
  claim @places(tick) == (old self).places(tick - 1) + [place]

  if place == @place { return }
  @diary = proof_only(@places(tick - 1))
  @earlier.get_or_insert(@place, 0) += tick - @since
  @place = place
  @since = tick
}

// Sums up the journey as far as the end of `tick`.
pub fn Journey.summary(self, tick: Int) -> Summary {
  require tick >= @since

  spec places = @places(tick)
  claim result.end == places.last()

  // The count is exact, and no place has more ticks than the one that's named.
  claim if result.longest is some(stay) {
    stay.ticks == ticks_in(places, stay.place) and stay.ticks > ticks_in(places, result.end)
  }

  claim every place: Whereabouts {
    ticks_in(places, place) <= ticks_in(places, result.longest?.place else result.end)
  }

  // Of places that tie, it's the one that was reached first.
  claim if result.longest is some(stay) {
    every place: Whereabouts {
      ticks_in(places, place) < stay.ticks
        or first_tick(places, stay.place) <= first_tick(places, place)
    }
  }

  prove every place: Whereabouts {
    place == @place or ticks_in(places, place) == (@earlier.get(place) else 0)
  }

  var most = (@earlier.get(@place) else 0) + (tick - @since + 1)
  var longest: Stay? = none
  for place, ticks in @earlier {
    invariant most == ticks_in(places, longest?.place else @place)
    invariant most >= ticks_in(places, @place)
    invariant every other, count in @earlier { _rest.has(other) or count <= most }
    invariant if longest is some(stay) {
      @earlier.has(stay.place) and not _rest.has(stay.place) and every other, count in @earlier {
        _rest.has(other)
          or count < most
          or first_tick(@diary, stay.place) <= first_tick(@diary, other)
      }
    }

    if ticks > most {
      most = ticks
      longest = Stay { place, ticks }
    }
  }

  Summary { end: @place, longest }
}
