// Gives reads a time that no change will later go back on.
//
// A change is timed before it's saved, and a read sees it only after. So a section that seems to
// have run out may have been paused, extended or answered in its last moment. An empty change waits
// behind any such, and needs no room on the disk. A read can't make one, so it asks a task to.
import error
import tasks
import server/http
import server/rules
import ./sitting { Sitting }
import ./state { database, State }

// The time at which to show the sittings that `is_shown` picks. Call it before reading the State.
// It fails with 503 if the changes under way aren't saved in ten seconds.
pub fn settled_now(is_shown: fn(Str, Sitting) -> Bool) -> Moment {
  now = Clock.now()
  if not has_unsaved_end(database.state(), now, is_shown) { return now }

  ticket = Readers.join()
  is_served = queue_moved.wait_until(10s, () => Readers.has_served(ticket))
  if is_served and Readers.settled_at() is some(settled) { return settled }
  fail error.unavailable("the changes under way haven't been saved")
}

fn has_unsaved_end(state: State, now: Moment, is_shown: fn(Str, Sitting) -> Bool) -> Bool {
  for row in state.sittings.all_by(it => it.stage_ends.index).through(now) {
    if is_shown(row.key(), row.value()) { return true }
  }

  false
}

pub fn add_task(edit router: http.Router<Text>) { router.background(serve_readers) }

// One empty change serves every read that joined before it began.
fn serve_readers() {
  while queue_moved.wait_until(() => not Readers.has_served(Readers.last_ticket())) {
    ticket = Readers.last_ticket()
    Readers.serve(ticket, time_of_empty_change())
  }
}

// This is none if the store fails, which the store logs.
fn time_of_empty_change() -> Moment? {
  database.change(rules.no_caller(), (_, tx) => tx.now) catch _ { return none }
}

// ## The reads that are waiting

pub type Queue { joined: Int = 0, served: Int = 0, settled: Moment? = none }
pub locked port Readers = Queue { join, last_ticket, has_served, settled_at, serve }

const queue_moved = tasks.Notify.new()

pub fn Queue.new() -> Queue { Queue {} }

fn Queue.join(edit self) -> Int {
  @joined += 1
  queue_moved.wake_all()
  @joined
}

fn Queue.last_ticket(self) -> Int { @joined }
fn Queue.has_served(self, ticket: Int) -> Bool { ticket <= @served }
fn Queue.settled_at(self) -> Moment? { @settled }

fn Queue.serve(edit self, ticket: Int, settled: Moment?) {
  @served = ticket
  @settled = settled
  queue_moved.wake_all()
}
