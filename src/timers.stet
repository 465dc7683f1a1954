// When one caller's requests expire. Each has the timeout, and also any time that's excused.
//
// A caller can only write as fast as the server reads. So if a round of its connection finds enough
// input to have held it up, the time since the last round is excused, apart from what the server
// spent waiting for input. A caller mustn't keep a request open just by keeping the server reading,
// so `deadline` withdraws the excuse from one that has plainly had its chance to answer.
import ./protocol { max_line_size }

// A caller can always write this much before it has to wait for the server to read.
const socket_room = 32 << 10

// Nothing is excused once a caller has sent this much that answers no outstanding request.
const max_noise = 4 * max_line_size

// A server that gets busy during a wait can only tell by how far the wait overruns, so the time up
// to the wait's limit is never excused. Short waits keep that loss to about 3% of the timeout. A
// server that's behind could cause it in every round, so then its waits are as short as can be.
const waits_per_timeout = 32
const shortest_wait = 1ms

// What a connection measures for each round: the wait before it, and the input since that began.
pub data Intake { wait_limit: Duration = 0s, wait_took: Duration = 0s, bytes: Int = 0 }

// `noise_before` is `Timers.noise` when the request went out.
data Timer { sent_at: MonotonicTime, noise_before: Int, excused: Duration = 0s }

pub type Timers {
  timeout: Duration,
  by_request: Map<Int, Timer> = Map(),
  caught_up_at: MonotonicTime,  // when the last round stopped reading
  was_behind: Bool = false,     // whether the caller may have been waiting for that round
  noise: Int = 0,
  heard_until: MonotonicTime? = none,  // The server has read all that the caller wrote before this.
}

pub fn Timers.new(timeout: Duration, now: MonotonicTime) -> Timers {
  Timers { timeout, caught_up_at: now }
}

// If the request already has a timer, that starts afresh.
pub fn Timers.start(edit self, request: Int, now: MonotonicTime) {
  @by_request[request] = Timer { sent_at: now, noise_before: @noise }
}

pub fn Timers.stop(edit self, request: Int) { @by_request.swap_remove(request) }

// `answered` is the request that a line from the caller answers, if it's an answer.
pub fn Timers.note_line(edit self, size: Size, answered: Int?) {
  if answered is some(request) and @by_request.get(request) is some(timer) {
    // An answer comes behind everything that the caller wrote before it had that request.
    @heard_until = max(@heard_until else timer.sent_at, timer.sent_at)
  } else {
    @noise += size
  }
}

// A round has handled the input that had come by `now`, or as much of it as one round may.
pub fn Timers.note_round(edit self, intake: Intake, now: MonotonicTime) {
  since = replace(edit @caught_up_at, now)
  @was_behind = intake.bytes >= socket_room
  if not @was_behind { return }

  was_ready_for = min(intake.wait_took, intake.wait_limit)
  for _, edit timer in @by_request {
    timer.excused += max(now - max(since, timer.sent_at) - was_ready_for, 0s)
  }
}

// The requests that had run out of time when the last round stopped reading, oldest first.
pub fn Timers.late_requests(self) -> List<Int> {
  @by_request.filter((_, timer) => @deadline(timer) <= @caught_up_at).keys().sorted()
}

// When the connection has to have its next round, for these requests' sake.
pub fn Timers.next_round_by(self, now: MonotonicTime) -> MonotonicTime? {
  first_expiry = try @by_request.map((_, timer) => @deadline(timer)).min()
  longest_wait = if @was_behind {
    shortest_wait
  } else {
    max(@timeout / waits_per_timeout, shortest_wait)
  }

  min(first_expiry, now + longest_wait)
}

fn Timers.deadline(self, timer: Timer) -> MonotonicTime {
  due = timer.sent_at + @timeout
  is_overtaken = @heard_until is some(heard) and heard >= due
  if is_overtaken or @noise - timer.noise_before > max_noise { due } else { due + timer.excused }
}
