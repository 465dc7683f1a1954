// When one caller's requests expire. A caller can only write as fast as the server reads, so the
// time for which it may have been held up is excused.
import ./protocol { max_line_size }

// No more is excused once a caller has sent this much that answers no outstanding request.
const max_noise = 4 * max_line_size

// `noise_before` is `Timers.noise` when the request went out.
pub type Timer { sent_at: MonotonicTime, noise_before: Int, excused: Duration = 0s }

pub type Timers {
  timeout: Duration,
  noise: Int = 0,
  heard_until: MonotonicTime? = none,  // The server has read all that the caller wrote before this.
}

pub fn Timers.new(timeout: Duration) -> Timers { Timers { timeout } }

pub fn Timers.start(self, now: MonotonicTime) -> Timer {
  Timer { sent_at: now, noise_before: @noise }
}

// The caller may have been held up between these times, apart from the part that was `waited`.
pub fn Timer.excuse(edit self, from: MonotonicTime, to: MonotonicTime, waited: Duration) {
  @excused += max(to - max(from, @sent_at) - waited, 0s)
}

// An answer comes behind everything that the caller wrote before it had that request.
pub fn Timers.note_answer(edit self, timer: Timer) {
  @heard_until = max(@heard_until else timer.sent_at, timer.sent_at)
}

pub fn Timers.note_noise(edit self, bytes: Size) { @noise += bytes }

// A caller that keeps the server reading mustn't be able to keep a request open that way.
pub fn Timers.deadline(self, timer: Timer) -> MonotonicTime {
  due = timer.sent_at + @timeout
  is_overtaken = @heard_until is some(heard) and heard >= due
  if is_overtaken or @noise - timer.noise_before > max_noise { due } else { due + timer.excused }
}
