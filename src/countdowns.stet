// The time that a helper has left to answer, or to say that it's ready.
//
// While this program is held up, as by Ctrl-Z, a helper can't be handed its question, or print more
// than a pipe holds. So the time runs down in steps, and a longer gap only counts as one step.

const step_count = 10

pub type Countdown { left: Duration, step: Duration, updated: MonotonicTime }

pub fn Countdown.new(limit: Duration, now: MonotonicTime) -> Countdown {
  Countdown { left: limit, step: max(limit / step_count, 1ms), updated: now }
}

pub fn Countdown.is_over(self) -> Bool { @left <= 0s }

// How soon `update` has to be called, for all of the time to count.
pub fn Countdown.until_update(self, now: MonotonicTime) -> Duration {
  max(min(@left, @step) - (now - @updated), 0s)
}

pub fn Countdown.update(edit self, now: MonotonicTime) {
  @left -= min(now - @updated, @step)
  @updated = now
}
