// Gathers the flights and the held landings from the book.
part of book

// One glider's flights, and its landings that wait for a person.
pub fn Book.outcome_for(self, glider: Glider) -> Outcome {
  claim every flight in result.flights {
    if flight.landing is some(landing) {
      flight.takeoff.glider == glider
        and @joined(glider).has(flight.takeoff)
        and @movements.get(landing.number) == landing
        and @is_match(flight.takeoff, landing)
    }
  }

  proof each_glider_has_its_own(self, glider)
  gliders.outcome(@movements, glider)
}

pub spec fn Book.movements_of(self, glider: Glider) -> [Movement] {
  @movements.values().filter(movement => movement.glider == glider)
}

pub spec fn Book.joined(self, glider: Glider) -> [Movement] { joins.folded(@movements_of(glider)) }

// Whether this landing ends that takeoff's flight, going by all that's known of the glider.
pub spec fn Book.is_match(self, takeoff: Movement, landing: Movement) -> Bool {
  takeoff.glider == landing.glider
    and flights.ends_flight(@joined(takeoff.glider), takeoff, landing)
}

// The same for every glider.
pub fn Book.outcome(self) -> Outcome {
  // Every takeoff and every tow that stands is in a flight.
  claim every _, takeoff in @movements {
    if takeoff.is_launch() {
      any flight in result.flights { flight.takeoff.stands_for(takeoff.number) }
    }
  }

  // The harm: a tow is in no second flight, and no landing before it closes its own.
  claim every one in result.flights {
    every other in result.flights {
      if one.takeoff.aerotow() is some(tow) and other.takeoff.aerotow()?.number == tow.number {
        one.takeoff == other.takeoff
      }
    }
  }

  claim every flight in result.flights {
    if flight.takeoff.aerotow() is some(kept) {
      @movements.get(kept.number) is some(tow)
        and tow.kind == :tow(kept)
        and tow.glider == flight.takeoff.glider
        and if flight.landing is some(landing) { landing.at >= tow.at }
    }
  }

  // Nor is a withdrawn tow in any flight, where the treasurer's list would find it.
  claim every entry in @entries {
    if entry.request.action is :withdraw(withdrawal) {
      every flight in result.flights { flight.takeoff.aerotow()?.number != withdrawal.entry }
    }
  }

  // Every landing that stands is held or closes a flight, and it's only held if it ends none.
  claim every _, landing in @movements {
    if landing.kind is :landing {
      (any held in result.held { held.landing == landing })
        or any flight in result.flights { flight.landing?.number == landing.number }
    }
  }

  claim every held in result.held {
    every takeoff in @joined(held.landing.glider) { not @is_match(takeoff, held.landing) }
  }

  // A flight is closed by the landing that ends it, and is open if there's none.
  claim every flight in result.flights {
    every _, landing in @movements {
      (flight.landing == landing) == @is_match(flight.takeoff, landing)
    }
  }

  // Nothing is made up.
  claim every flight in result.flights {
    flight.takeoff.is_launch()
      and @joined(flight.takeoff.glider).has(flight.takeoff)
      and if flight.landing is some(landing) { @movements.get(landing.number) == landing }
  }

  claim every held in result.held {
    held.landing.kind is :landing and @movements.get(held.landing.number) == held.landing
  }

  // The harm: one glider's landing never marks another as home.
  claim every flight in result.flights {
    if flight.landing is some(landing) { landing.glider == flight.takeoff.glider }
  }

  // The flights are those that each glider has by itself.
  claim every flight in result.flights {
    gliders.outcome(@movements, flight.takeoff.glider).flights.has(flight)
  }

  claim every glider: Glider {
    every flight in gliders.outcome(@movements, glider).flights { result.flights.has(flight) }
  }

  // So are the held landings.
  claim every held in result.held {
    gliders.outcome(@movements, held.landing.glider).held.has(held)
  }

  claim every glider: Glider {
    every held in gliders.outcome(@movements, glider).held { result.held.has(held) }
  }

  var all = Outcome {}
  by_glider = @movements.values().group_by(movement => movement.glider)
  prove every _, movement in @movements { by_glider[movement.glider].has(movement) }
  for _, movements in by_glider {
    invariant every flight in all.flights {
      gliders.outcome(@movements, flight.takeoff.glider).flights.has(flight)
    }

    invariant every glider: Glider {
      _rest.has(glider)
        or every flight in gliders.outcome(@movements, glider).flights { all.flights.has(flight) }
    }

    invariant every held in all.held {
      gliders.outcome(@movements, held.landing.glider).held.has(held)
    }

    invariant every glider: Glider {
      _rest.has(glider)
        or every held in gliders.outcome(@movements, glider).held { all.held.has(held) }
    }

    outcome = flights.match_up(joins.fold_in(movements))
    all.flights.extend(outcome.flights)
    all.held.extend(outcome.held)
  }

  prove every glider: Glider { flights.has_distinct_numbers(@joined(glider)) } by {
    each_glider_has_its_own(self, glider)
  }

  prove every glider: Glider {
    every movement in @joined(glider) { agrees_with_its_entry(self, glider, movement) }
  } by {
    each_glider_has_its_own(self, glider)
  }

  prove every _, movement in @movements { survives_joining(self, movement) } by {
    each_survives_joining(self, movement)
  }

  prove every flight in all.flights { agrees_with_its_tow(self, flight) } by {
    each_flight_agrees_with_its_tow(self, flight)
  }

  prove every glider: Glider { has_each_tow_once(@joined(glider)) } by {
    each_glider_has_its_own(self, glider)
  }

  prove every _, takeoff in @movements {
    if takeoff.is_launch() {
      any flight in gliders.outcome(@movements, takeoff.glider).flights {
        flight.takeoff.stands_for(takeoff.number)
      }
    }
  }

  prove every _, landing in @movements {
    if landing.kind is :landing {
      own = gliders.outcome(@movements, landing.glider)
      (any held in own.held { held.landing == landing })
        or any flight in own.flights { flight.landing?.number == landing.number }
    }
  }

  all
}
