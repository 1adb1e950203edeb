// Works out one glider's flights from everyone's movements: first its joins, and then its matches.
import ./entries { Glider }
import ./flights { Movement, Movements, Outcome }
import ./joins

pub fn outcome(movements: Movements, glider: Glider) -> Outcome {
  flights.match_up(joined(movements, glider))
}

// The glider's movements, with each joined tow folded into its takeoff.
pub fn joined(movements: Movements, glider: Glider) -> List<Movement> {
  joins.fold_in(of_glider(movements, glider))
}

// Every reply needs this, so it doesn't copy the other gliders' movements.
fn of_glider(movements: Movements, glider: Glider) -> List<Movement> {
  claim identical(result, movements.values().filter(movement => movement.glider == glider))

  movements.filter_map((_, movement) => if movement.glider == glider { movement } else { none })
}

// The flight that a tow has joined. It's none for any other entry.
pub fn flight_joined_by(movements: Movements, number: Int) -> Int? {
  require movements.has(number)

  if movements[number].kind is not :tow(_) { return none }
  joined(movements, movements[number].glider)
    .first_where(takeoff => takeoff.joined_tow() == number)?.number
}
