// Movements of K8, for the tests of matches and joins.
import ./flights { Aerotow, Kind, Movement }
import ./pilots
import ./samples { at }

// It's reported days later, so it's never dated ahead.
pub fn movement(kind: Kind, time: Moment, pilot: Text? = none) -> Movement {
  Movement {
    number: 0,
    program: "screen",
    kind,
    glider: "K8",
    at: time,
    pilot: pilot.map(name => pilots.named(name)),
    reported: at(72, 0),
  }
}

pub fn up(hour: Int, minute: Int, pilot: Text? = none) -> Movement {
  movement(:takeoff, at(hour, minute), pilot)
}

pub fn down(hour: Int, minute: Int, pilot: Text? = none) -> Movement {
  movement(:landing, at(hour, minute), pilot)
}

pub fn towed(hour: Int, minute: Int, pilot: Text? = none) -> Movement {
  aerotow = Aerotow { number: 0, program: "form", tug: "G-TUG", height: 2000 }
  Movement { ..movement(:tow(aerotow), at(hour, minute), pilot), program: "form" }
}

// Numbers them from 1, as if they had arrived in this order.
pub fn numbered(movements: [Movement]) -> List<Movement> {
  var all = copy movements
  for i, edit one in all {
    one.number = i + 1
    if edit one.kind is :tow(tow) { tow.number = i + 1 }
  }

  all
}
