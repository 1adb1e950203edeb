// What programs send to the logbook, and what it keeps.
import bytes { Bytes }
import json { Json }

// A registration or a competition number. It has one spelling, so that "k8" can't be a second K8.
pub type Glider = Text where is_glider(it), "has to be 1 to 16 capital letters, digits or hyphens"

fn is_glider(name: Str) -> Bool {
  1 <= name.size <= 16 and name.bytes.all(c => c is 'A'..='Z' | '0'..='9' | '-')
}

// An id, a name or a reason.
pub type Label = Text where 1 <= it.size <= 200, "has to be 1 to 200 bytes long"

// A takeoff or a landing. The sender always gives the time. If the daemon's clock supplied it, a
// landing that was retried an hour later could close the glider's next flight.
pub data Report { glider: Glider, at: Moment, pilot: Label? = none }

// In feet.
pub type Height = Int where 0 <= it <= 20_000, "has to be a whole number from 0 to 20000"

// An aerotow. `at` is when the glider left the ground, and a tug is named as a glider is.
pub data Tow { glider: Glider, at: Moment, tug: Glider, height: Height, pilot: Label? = none }

pub fn Tow.report(self) -> Report { Report { glider: @glider, at: @at, pilot: @pilot } }

// Changes the takeoff, the tow or the landing that has the number `entry`.
pub data Correction {
  entry: Int,
  reason: Label,
  glider: Glider? = none,
  at: Moment? = none,
  pilot: Label? = none,
  tug: Glider? = none,
  height: Height? = none,
}

// Says that a takeoff, a tow or a landing didn't happen, or is in the book twice.
pub data Withdrawal { entry: Int, reason: Label }

// A person's decision that a landing ends the flight that a takeoff or a tow began.
pub data Pairing { takeoff: Int, landing: Int }

pub type Action =
  | takeoff(Report)
  | landing(Report)
  | correct(Correction)
  | withdraw(Withdrawal)
  | pair(Pairing)
  | tow(Tow)

// The sender chooses `id`, and uses it again when it retries.
pub data Request { id: Label, action: Action }

// Who sent an entry, according to the operating system. A person operates an attended program.
pub data Sender { program: Label, is_attended: Bool, process: Int }

pub data Entry { sender: Sender, received: Moment, request: Request }

pub Action is Json { tag = :member("type") }
pub Request is Json
pub Sender is Json
pub Entry is Bytes { is_saved = true }
