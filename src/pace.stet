// Keeps busy connections from making a claim late.
//
// A claim is judged by when it's read, and that's after the other tasks that are ready have run. So
// a connection with work to do waits in a queue, and they're let out one by one for a short turn.
// A buyer has an allowance of work that needs no turn.
import clock { Timer }
import semaphore
import tasks
import server/listener
import ./access { Role }
import ./terms { Name }

// There's one permit, which is held by the connection whose turn is next.
pub shared port Turns = semaphore.Semaphore

pub shared port Allowances = AllowanceMeter { spend }

// Work is counted in the bytes of each request and reply, and some more for handling it.
fn work_of(size: Size) -> Int { size + 128 }

const work_per_turn = 16_000

// A turn can't be saved up, or a whole crowd could take theirs at once.
const max_turn_length = 10ms

// This is for one second. Claiming every offer of a full rack takes at most 28,000.
const allowance = 40_000

const never_woken = tasks.Notify.new()

// When each buyer will have their whole allowance again.
pub type AllowanceMeter { restored_at: Map<Name, MonotonicTime> = Map() }

pub fn AllowanceMeter.new() -> AllowanceMeter { AllowanceMeter {} }

// Returns false if the buyer has none left. Otherwise it's all spent, even if that overdraws them,
// since a reply's size isn't known until the work is done.
fn AllowanceMeter.spend(edit self, buyer: Name, work: Int, now: MonotonicTime) -> Bool {
  // Nobody can use up a rival's allowance.
  claim if (old @restored_at).get(buyer) is none { result }
  claim every rival: Name {
    rival == buyer or @restored_at.get(rival) == (old @restored_at).get(rival)
  }

  restored_at = max(@restored_at.get(buyer) else now, now)
  if restored_at - now >= 1s { return false }
  @restored_at[buyer] = restored_at + 1s * work / allowance
  true
}

// One connection's turn, and what's known of its input.
pub type Pace {
  work_left: Int = 0,
  turn_ends: MonotonicTime = MonotonicTime.distant_past(),
  backlog: Size = 0,  // How much was buffered behind the last request.
  pub readonly is_bursting: Bool = false,
}

pub fn Pace.new() -> Pace { Pace {} }

// Returns once the connection may carry out a request that it has read.
pub fn Pace.before_request(
  edit self,
  line: [u8],
  role: Role,
  edit connection: listener.Connection,
) {
  has_read_more = line.size + connection.buffered_size() >= @backlog
  if has_read_more { @is_bursting = is_burst(line, edit connection) }
  @backlog = connection.buffered_size()
  @pay_for(work_of(line.size), role, edit connection)
}

// Returns once the connection may send a reply that it has worded.
pub fn Pace.before_reply(edit self, text: Str, role: Role, edit connection: listener.Connection) {
  @pay_for(work_of(text.size), role, edit connection)
}

fn Pace.pay_for(edit self, work: Int, role: Role, edit connection: listener.Connection) {
  if @work_left < work or Clock.monotonic() >= @turn_ends {
    if @needs_no_turn(work, role) { return }
    connection.flush()
    wait_for_turn()
    @work_left = work_per_turn
    @turn_ends = Clock.monotonic() + max_turn_length
  }

  @work_left -= work
}

// A burst gets no allowance, or thousands of buyers could all begin one by spending theirs.
fn Pace.needs_no_turn(self, work: Int, role: Role) -> Bool {
  match role {
    :guest => false
    :buyer(name) => not @is_bursting and Allowances.spend(name, work, Clock.monotonic())
    :seller => true
  }
}

// The claims on a full rack aren't a burst, since they're 84 lines of under 7 KB in all.
fn is_burst(line: [u8], edit connection: listener.Connection) -> Bool {
  // The listener may read only 4 KB at a time. A wait of no time buffers what else has arrived.
  if line.size + connection.buffered_size() > 4_000 {
    _ = connection.wait_for(never_woken, 0s, () => false)
  }

  backlog = connection.buffered()
  backlog.size > 8_000 or backlog.count(byte => byte == '\n') > 100
}

// This has to be a real sleep. While any task is ready, as one is after `tasks.sleep(0s)`, the
// runtime only wakes about ten connections a millisecond.
fn wait_for_turn() {
  semaphore.with_permit(Turns, () => _ = Timer.sleep(1us)) catch _ {
    fail listener.EndReason.aborted
  }
}
