// All that's worked out about a route's speeds beforehand. It's made afresh when the route changes.
import ./geometry { Point }
import ./route { End, Route }
import ./settings { Limits, Settings }
import ./speed_plan { SpeedPlan }
import ./step_plan { StepPlan }

pub type Plans { for_bends: SpeedPlan, for_steps: StepPlan }

pub fn Plans.new(route: Route, settings: Settings) -> Plans {
  Plans {
    for_bends: SpeedPlan.new(route, settings),
    for_steps: StepPlan.new(route, settings.limits),
  }
}

// Returns the fastest speed that both plans allow. `seconds` is the time between updates, and
// `delay` is how much longer than that the vehicle takes to begin braking for a bend.
pub fn Plans.speed_at(
  self,
  position: Point,
  along: F64,
  seconds: F64,
  delay: F64,
  limits: Limits,
  end: End,
) -> F64 {
  min(
    @for_bends.speed_at(position, along, seconds + delay, limits, end),
    @for_steps.speed_at(position, along, seconds, limits, end),
  )
}
