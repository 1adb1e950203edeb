// The little language of the drawn tests. A test takes a list of steps, and its own vocabulary
// turns each into an action.
import ./entries { Action }
import ./samples { correction, landing, pair, takeoff, tow, withdrawal }

// Keep this a variant. Stet draws much shorter lists of records or numbers.
pub type Step =
  | takeoff(Details)
  | tow(Details)
  | landing(Details)
  | correct(entry: Pick, field: Pick, Details)
  | withdraw(entry: Pick)
  | pair(takeoff: Pick, landing: Pick)

pub data Details { glider: Pick, time: Pick, pilot: Pick }

// A position in one of a vocabulary's lists, which starts again after the list's end.
pub type Pick = Int where 0 <= it < 180

pub type Field = time | glider | pilot | tug_and_height

// What one test's steps choose from. The fewer the choices, the more often two steps meet. A choice
// that's listed twice comes up twice as often.
pub data Vocabulary {
  gliders: List<Text> = ["K8"],
  pilots: List<Text?> = [none],
  // A takeoff is at one of these times, and the other steps add their offsets.
  times: List<Moment>,
  tow_offset: Duration = 0s,
  landing_offset: Duration = 0s,
  correction_offset: Duration = 0s,
  corrected_fields: List<Field> = [:time],
  // A step can name the entries from 1 up to this.
  last_entry: Int,
}

pub fn Vocabulary.action(self, step: Step) -> Action {
  match step {
    :takeoff(details) => takeoff(@glider(details), @time(details), @pilot(details))
    :tow(details) => tow(@glider(details), @time(details) + @tow_offset, @pilot(details))
    :landing(details) =>
      landing(@glider(details), @time(details) + @landing_offset, @pilot(details))
    :correct(entry, field, details) => match choose(@corrected_fields, field) {
      :time => correction(@number(entry), time: @time(details) + @correction_offset)
      :glider => correction(@number(entry), glider: @glider(details))
      :pilot => correction(@number(entry), pilot: @pilot(details))
      :tug_and_height => correction(@number(entry), tug: "G-PULL", height: 300)
    }
    :withdraw(entry) => withdrawal(@number(entry))
    :pair(first, second) => pair(@number(first), @number(second))
  }
}

fn Vocabulary.glider(self, details: Details) -> Text { choose(@gliders, details.glider) }

fn Vocabulary.time(self, details: Details) -> Moment { choose(@times, details.time) }

fn Vocabulary.pilot(self, details: Details) -> Text? { choose(@pilots, details.pilot) }

fn Vocabulary.number(self, entry: Pick) -> Int { 1 + entry % @last_entry }

fn choose<T: Copy>(choices: [T], pick: Pick) -> T { choices[pick % choices.size] }
