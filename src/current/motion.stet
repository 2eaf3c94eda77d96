// How a vehicle has moved, and how it was asked to.
part of current

// The way from one measurement to the next.
data Step {
  seconds: F64,
  moved: Point,
  // This is from halfway through the turn.
  heading: F64,
  half_turn: F64,
  // How far it should have moved, in a straight line.
  asked: F64,
  // What it moved beyond that.
  extra: Point,
}

fn Step.new(start: Pose, end: Pose, speed: F64, seconds: F64) -> Step {
  half_turn = turn_between(start.heading, end.heading) / 2.0
  chord_share = if half_turn == 0.0 { 1.0 } else { half_turn.sin() / half_turn }
  moved = end.position - start.position
  heading = start.heading + half_turn
  asked = speed * seconds * chord_share
  Step { seconds, moved, heading, half_turn, asked, extra: moved - direction_of(heading) * asked }
}

// What the allowed lag would have done to the last step.
data Response {
  // This is the speed that was asked for.
  speed: F64 = 0.0,
  coasting: F64 = 0.0,
  // How much shorter the step would have been than was asked for.
  shortfall: F64 = 0.0,
  // With that lag or any less, the real speed is within this of the one that was asked for.
  unsettled: F64 = 0.0,
  // How far that could have put the step out.
  doubt: F64 = 0.0,
}

fn Response.after(self, speed: F64, seconds: F64, lag: F64) -> Response {
  coasting = coasting_after(@coasting, speed, seconds, lag)
  gap = @unsettled + (speed - @speed).abs()
  unsettled = gap * (-seconds / lag).exp()

  // The filter takes each step's error to be unrelated to the others, but this one lasts for a lag.
  steps = if 0.0 < seconds < lag { lag / seconds } else { 1.0 }
  doubt = (gap - unsettled) * lag * steps.sqrt()
  Response { speed, coasting, shortfall: coasting - @coasting, unsettled, doubt }
}

// How long a vehicle has kept to about one heading and speed.
data Cruise { heading: F64 = 0.0, speed: F64 = 0.0, seconds: F64 = 0.0 }

// A cruise ends with a turn of this many radians, or a change of this share of its speed.
const cruise_turn = 0.3
const cruise_speed_share = 0.2

fn Cruise.after(self, heading: F64, speed: F64, seconds: F64) -> Cruise {
  has_turned = turn_between(@heading, heading).abs() > cruise_turn
  if has_turned or (speed - @speed).abs() > cruise_speed_share * @speed {
    return Cruise { heading, speed }
  }

  Cruise { ..self, seconds: @seconds + seconds }
}
