// Why a vehicle is standing at a station, and for how long.

pub type Wait = timed(Duration) | until_released

// A timed wait holds the time that's left.
pub type Halt = waiting(Wait) | missed

pub fn Halt.after(self, elapsed: Duration) -> Halt {
  :waiting(:timed(left)) = self else return self
  :waiting(:timed(max(left - elapsed, 0s)))
}

pub fn Halt.is_over(self) -> Bool { self is :waiting(:timed(left)) and left <= 0s }

pub spec fn Wait.less(self, elapsed: Duration) -> Wait {
  match self {
    :timed(left) => :timed(if elapsed < left { left - elapsed } else { 0s })
    :until_released => :until_released
  }
}
