// Rule 19(d) of the collision regulations, on altering course for a ship seen by radar alone.
import ./compass { Alteration, Degrees }
import ./ship { Ship }
import ./vector { rounding_error }

pub table Clause      | citation: Str {
  port_for_ship_ahead | "Rule 19(d)(i)"
  toward_ship_abeam   | "Rule 19(d)(ii)"
}

pub table BearingClass | words: Str            | clause: Clause {
  forward              | "forward of the beam" | :port_for_ship_ahead
  abeam                | "abeam"               | :toward_ship_abeam
  abaft                | "abaft the beam"      | :toward_ship_abeam
}

pub table Finding    | is_fault: Bool | words: Str {
  held_course        | false          | "held course"
  to_starboard       | false          | "turned to starboard"
  to_port_overtaking | false          | "turned to port while overtaking"
  to_port            | true           | "turned to port"
  toward             | true           | "turned toward her"
  away               | false          | "turned away from her"
  dead_astern        | false          | "turned with her dead astern"
  once_clear         | false          | "turned once clear of her"
}

pub data Ruling { bearing_class: BearingClass, finding: Finding }

pub fn Ruling.clause(self) -> Clause { @bearing_class.clause }

pub fn Ruling.is_fault(self) -> Bool { @finding.is_fault }

pub fn Ruling.text(self) -> Text {
  claim result.contains(@clause().citation) and result.contains(@bearing_class.words)
  claim result.starts_with("FAULT") == @is_fault()

  outcome = if @is_fault() { "FAULT" } else { "no fault" }
  "{outcome} under {@clause().citation}, target {@bearing_class.words}: {@finding.words}"
}

table classify(bearing: Degrees) -> BearingClass {
  90 or 270 => :abeam
  91..=269  => :abaft
  else      => :forward
}

// Judges a change of course, made with the other ship at this relative bearing.
pub fn judge(bearing: Degrees, alteration: Alteration, is_overtaking: Bool) -> Ruling {
  spec off_the_bow = compass.angle_between(bearing, 0)
  spec is_toward = (0 < bearing < 180 and alteration > 0) or (bearing > 180 and alteration < 0)
  claim result.is_fault()
    == if off_the_bow < 90 { alteration < 0 and not is_overtaking } else { is_toward }
  claim (result.bearing_class is :forward) == (off_the_bow < 90)
  claim (result.bearing_class is :abeam) == (off_the_bow == 90)
  claim result.clause().citation
    == if off_the_bow < 90 { "Rule 19(d)(i)" } else { "Rule 19(d)(ii)" }

  bearing_class = classify(bearing)
  finding: Finding = if alteration == 0 {
    :held_course
  } else if bearing_class is :forward {
    if alteration > 0 {
      :to_starboard
    } else if is_overtaking {
      :to_port_overtaking
    } else {
      :to_port
    }
  } else if bearing == 180 {
    :dead_astern
  } else if (alteration > 0) == (bearing < 180) {
    :toward
  } else {
    :away
  }

  Ruling { bearing_class, finding }
}

// The ruling for a ship that is clear of the other: what would be a fault is none.
pub fn Ruling.once_clear(self) -> Ruling {
  claim not result.is_fault() and result.bearing_class == @bearing_class
  claim if @is_fault() { result.finding is :once_clear } else { result == self }

  if @is_fault() { Ruling { ..self, finding: :once_clear } } else { self }
}

// A player is never cornered. Holding course is no fault, and nor is a turn to one side, which
// they can choose from the radar alone.
pub proof fn some_turn_is_always_allowed(
  bearing: Degrees,
  degrees: Alteration,
  is_overtaking: Bool,
) {
  require 0 < degrees < 180

  claim not judge(bearing, 0, is_overtaking).is_fault()
  claim not judge(bearing, degrees, is_overtaking).is_fault()
    or not judge(bearing, -degrees, false).is_fault()
}

// Rule 13(b): she's coming up with the other from more than 22.5 degrees abaft the other's beam.
// A ship that hauls out to pass may be opening the range, but she still gains along their track.
pub fn starts_overtaking(own: Ship, other: Ship) -> Bool {
  offset = own.position - other.position
  motion = own.velocity() - other.velocity()
  is_closing = offset.dot(motion) < -rounding_error
  is_gaining = vector.toward(other.course).dot(motion) > rounding_error
  is_coming_up = own.speed > other.speed and (is_closing or is_gaining)
  offset.angle_from(other.course).abs() > 112.5 + rounding_error and is_coming_up
}

// Rule 13(d): she stays the overtaking ship until she's forward of the other's beam, with the range
// opening.
pub fn is_past_and_clear(own: Ship, other: Ship) -> Bool {
  offset = own.position - other.position
  is_forward = vector.toward(other.course).dot(offset) > rounding_error
  is_forward and offset.dot(own.velocity() - other.velocity()) > rounding_error
}
