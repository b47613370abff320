// All that the server says to a player, but the replay. Each line begins with a word for its kind.
import ./command { Mistake }
import ./compass { Degrees }
import ./exercise { Exercises }
import ./flags { Settings }
import ./game { Refusal, View }
import ./plot { Estimate }
import ./radar
import ./ship { Order }
import ./side { Side }
import ./turn

pub const welcome = "WELCOME to Fog Bridge Duel. Type play to begin, or help.\n"

pub const help = """
  HELP play                 duel with the next player who asks
  HELP play CODE            duel with the player who gives the same word
  HELP practise             start at once, alone, against a ship that holds her course and speed
  HELP practise NAME        start one of the instructor's exercises, in which she may alter
  HELP exercises            list their names
  HELP again                restart your last practice from exactly the same start
  HELP order COURSE SPEED   set your true course and your knots, as in: order 045 12
  HELP hold                 keep your course and speed for this turn
  HELP cpa                  estimate how close she'll pass, and when; this isn't an order
  HELP quit                 leave, and give up any duel or practice
  HELP Bearings run clockwise from your bow: 090 is the starboard beam, 270 the port beam.
  HELP The closest point of approach (CPA) is plotted from your last two radar reports, so there's none
  HELP in turn 1. It supposes that both ships hold on, and its minutes count from your latest report.
  HELP It says not closing only if your latest radar range is greater than the one before. Otherwise, if
  HELP the plot doesn't show her closing, as when two reports read alike, it can't tell, and says uncertain.
  HELP Rule 19(d)(i): don't turn to port for a ship forward of the beam, unless overtaking her.
  HELP Rule 19(d)(ii): don't turn toward a ship abeam or abaft the beam.
  HELP Neither is a fault once you're clear of her: your radar range is greater than the least it has
  HELP shown, and your new course and speed would keep you at least 1 nm from her if she held on.
  HELP To pass a practice, finish it with no fault of yours and no close quarters, and don't end it
  HELP still heading for them. Exactly 1 nm is clear.

  """

pub const waiting = "WAITING for another player.\n"
pub const ready = "READY Type again, practise, play or quit.\n"
pub const goodbye = "BYE\n"
pub const nobody_came = "BYE Nobody came.\n"
pub const server_full = "BYE The server is full.\n"
pub const shutting_down = "BYE The server is shutting down.\n"
pub const silent_too_long = "BYE You were silent for too long.\n"
pub const already_playing = "ERROR You have already asked to play.\n"
pub const not_practised = "ERROR You haven't practised yet.\n"
pub const no_such_exercise = "ERROR There is no such exercise.\n"
pub const too_long = "ERROR That line is too long.\n"
pub const not_started = "ERROR You aren't in a duel yet.\n"

pub table mistake(kind: Mistake) -> Str {
  :not_a_command => "ERROR That isn't a command. Type help for the list.\n"
  :bad_order     => "ERROR Give a course from 000 to 360 and a speed in whole knots, as in: order 045 12\n"
}

pub fn refusal(reason: Refusal) -> Text {
  match reason {
    :already_ordered => "ERROR You have already given this turn's order.\n"
    :over_full_speed(knots) => "ERROR Your full speed is {knots} knots.\n"
  }
}

// The line may be very long, so it's given to `send` in pieces of about `piece_size` bytes.
pub fn list_exercises<E>(exercises: Exercises, piece_size: Size, send: fn(Str) fails E) fails E {
  var piece: Text = if exercises.is_empty() { "EXERCISES (none)" } else { "EXERCISES" }
  for name, _ in exercises {
    if piece.size >= piece_size { send(replace(edit piece, "")) }
    piece.add(" {name}")
  }

  send(piece + "\n")
}

pub fn start(side: Side, view: View, settings: Settings) -> Text {
  """
    START You con {side.title}, in fog, for {settings.turn_count.with_noun("turn", "turns")} of {ship.minutes_per_turn} minutes. Keep {turn.close_quarters} nm clear.
    START She makes up to {view.full_speed} knots, and turns up to {degrees(settings.turn_rate)} in a turn.
    START Her radar reads to {radar.miles(settings.resolution.cables)} nm and {degrees(settings.resolution.degrees)}.
    START Each turn, type order COURSE SPEED, or hold. You have {settings.order_time} for each order.

    """
}

pub fn report(view: View) -> Text {
  own = "course {compass.text(view.course)}, speed {view.speed}"
  "TURN {view.turn}: your {own}\nRADAR {view.contact.text()}\n"
}

pub fn cpa(estimate: Estimate) -> Text {
  claim (result == "CPA not closing\n") == (estimate is :not_closing)

  match estimate {
    :too_soon => "ERROR A CPA takes two radar reports, and you have had only one.\n"
    :not_closing => "CPA not closing\n"
    :uncertain => "CPA uncertain: she may still be closing\n"
    :closing(approach) => "CPA {radar.miles(approach.range)} nm in {approach.minutes} min\n"
  }
}

pub fn ordered(order: Order, reached: Degrees) -> Text {
  note = if reached == order.course { "" } else { " (she can't turn further in one turn)" }
  "ORDERED course {compass.text(reached)}, speed {order.speed}{note}\n"
}

fn degrees(count: Int) -> Text { count.with_noun("degree", "degrees") }
