// A sitting's clocks. Nothing ticks: a Timer says how much time was left at one moment, and what's
// left at any later one is worked out from that.
import error
import ./plan { Minutes, Plan }

pub const minute = 60_000
pub const max_left = 7 * 24 * 60 * minute  // in one section, with all of its extra time

pub type Millis = Int where 0 <= it <= max_left

// While the timer runs, this has the moment that its `left` is from.
pub type Pace = waiting | running(Moment) | paused

// A sitting goes through stages: section 0, the break after it, section 1, and so on. `left` has
// the time left in each, and only the first that has any runs down. A stage with none is over, so
// a break of no minutes is passed at once.
pub data Timer { left: List<Millis>, pace: Pace }

pub fn section_stage(section: Size) -> Int { 2 * section }
pub fn break_stage(section: Size) -> Int { 2 * section + 1 }

pub fn Timer.new(sections: Plan) -> Timer {
  claim result.pace is :waiting and result.left.size == 2 * sections.size
  claim every at in 0..sections.size {
    result.left[2 * at] == sections[at].minutes * 60_000
      and result.left[2 * at + 1] == sections[at].break_minutes * 60_000
  }

  left = List.filled_by(2 * sections.size, stage => {
    section = sections[stage / 2]
    Millis(minute * if stage % 2 == 0 { section.minutes } else { section.break_minutes })
  })

  Timer { left, pace: :waiting }
}

// The timer as it stands at `now`. If the machine's clock has been set back, no time has passed.
pub fn Timer.at(self, now: Moment) -> Timer {
  claim result.pace == if @pace is :running(_) { :running(now) } else { @pace }
  claim result.left.size == @left.size
  claim every stage in 0..@left.size { result.left[stage] == @left_at(stage, now) }
  claim result.left.sum() == max(@left.sum() - @passed(now), 0)

  :running(since) = @pace else return self
  var left = List<Millis>(), to_spend = max(now.ms() - since.ms(), 0)
  for stage, time in @left {
    invariant to_spend == max(@passed(now) - @left[..stage].sum(), 0)
    invariant left.sum() == max(@left[..stage].sum() - @passed(now), 0)

    spent = min(time, to_spend)
    left.push(time - spent)
    to_spend -= spent
  }

  Timer { left, pace: :running(now) }
}

// The first stage that isn't over, or none if the sitting is finished.
pub fn Timer.current(self) -> Size? { @left.find_where(time => time > 0) }

pub fn Timer.is_finished(self) -> Bool { @current() is none }

// From its start until it has finished: in a section, on a break or paused.
pub fn Timer.is_under_way(self, now: Moment) -> Bool {
  claim result == @is_mid_exam(now)

  @pace is not :waiting and not @at(now).is_finished()
}

// When the current stage will run out, or none if no stage is running down.
pub fn Timer.stage_ends(self) -> Moment? {
  :running(since) = @pace else return none
  since + Duration.from_ms(@left[try @current()])
}

// Whether no stage has more time left here than in `other`.
pub fn Timer.has_no_more_than(self, other: Timer) -> Bool {
  @left.size == other.left.size
    and every stage in 0..@left.size { @left[stage] <= other.left[stage] }
}

// Whether every stage that's over in `other` is over here too.
pub fn Timer.keeps_closed(self, other: Timer) -> Bool {
  @left.size == other.left.size
    and every stage in 0..@left.size { other.left[stage] > 0 or @left[stage] == 0 }
}

// Whether any time that this has over `other` is what one grant could add.
pub fn Timer.gains_only_a_grant(self, other: Timer) -> Bool {
  @left.size == other.left.size and every stage in 0..@left.size {
    @left[stage] <= other.left[stage]
      or (stage % 2 == 0
        and is_grant(@left[stage] - other.left[stage])
        and @differs_only_in(stage, other))
  }
}

fn is_grant(millis: Int) -> Bool { millis % minute == 0 and millis <= plan.max_minutes * minute }

// Whether any time that `other` has over this is all that's left of the stage that's running there.
pub fn Timer.loses_only_the_open_stage(self, other: Timer) -> Bool {
  @left.size == other.left.size and every stage in 0..@left.size {
    @left[stage] >= other.left[stage]
      or (@left[stage] == 0
        and other.pace is :running(_)
        and every earlier in 0..stage { other.left[earlier] == 0 })
  }
}

fn Timer.differs_only_in(self, stage: Int, other: Timer) -> Bool {
  @left.size == other.left.size
    and every at in 0..@left.size { at == stage or @left[at] == other.left[at] }
}

// Whether this stage is the one that's running down at `now`. A section can be read and answered
// only then.
pub fn Timer.is_open(self, stage: Int, now: Moment) -> Bool {
  claim result == @runs(stage, now)

  :running(since) = @pace else return false
  if not (0 <= stage < @left.size) { return false }
  opens = @left[..stage].sum()
  opens <= max(now.ms() - since.ms(), 0) < opens + @left[stage]
}

// Fails with 409 and the reason, unless the stage is open.
pub fn Timer.check_open(self, stage: Int, now: Moment) {
  require 0 <= stage < @left.size
  claim succeeds == @is_open(stage, now)

  if @is_open(stage, now) { return }
  if @at(now).left[stage] == 0 { fail closed() }
  match @pace {
    :waiting => fail not_started()
    :paused => fail error.conflict("the sitting is paused", code: "paused")
    :running(_) => fail error.conflict("that part hasn't opened yet", code: "not_open")
  }
}

pub fn not_started() -> error.Error {
  error.conflict("the sitting hasn't started", code: "not_started")
}

fn closed() -> error.Error { error.conflict("that part has closed", code: "closed") }

pub fn Timer.start(edit self, now: Moment) {
  require @pace is :waiting
  claim @left == old @left and @pace == :running(now)

  @pace = :running(now)
}

// Pausing a timer that's paused changes nothing, so two proctors can both do it.
pub fn Timer.pause(edit self, now: Moment) {
  claim fails == (old @pace is :waiting or (old self).at(now).is_finished())
  claim if succeeds { @pace is :paused and @left == (old self).at(now).left }

  if @pace is :waiting { fail not_started() }
  self = @at(now)
  if @is_finished() {
    fail error.conflict("the sitting has finished", code: "finished")
  }

  @pace = :paused
}

// Nor does resuming one that's running.
pub fn Timer.resume(edit self, now: Moment) {
  claim fails == (old @pace is :waiting)
  claim if succeeds { @pace == :running(now) and @left == (old self).at(now).left }

  if @pace is :waiting { fail not_started() }
  self = Timer { left: @at(now).left, pace: :running(now) }
}

// Adds time to a stage that isn't over, even before the start or in a pause.
pub fn Timer.extend(edit self, stage: Size, minutes: Minutes, now: Moment) {
  require stage < @left.size
  claim succeeds == (0 < (old self).left_at(stage, now) <= max_left - minutes * 60_000)
  claim if succeeds {
    @pace == (old self).at(now).pace and @left.size == old @left.size
  }

  claim if succeeds {
    every other in 0..@left.size {
      @left[other]
        == (old self).left_at(other, now) + if other == stage { minutes * 60_000 } else { 0 }
    }
  }

  claim if succeeds and stage % 2 == 0 { @gains_only_a_grant((old self).at(now)) }

  self = @at(now)
  if @left[stage] == 0 { fail closed() }
  @left[stage] = Millis.of(@left[stage] + minutes * minute)
    else fail error.conflict("a section can't have over a week left", code: "too_long")
}

// Gives up the rest of an open stage. The next one starts at once, and gets none of that time.
pub fn Timer.end_early(edit self, stage: Size, now: Moment) {
  require stage < @left.size
  claim succeeds == (old self).is_open(stage, now)
  claim if succeeds { @pace == :running(now) and @left.size == old @left.size }
  claim if succeeds {
    every other in 0..@left.size {
      @left[other] == if other == stage { 0 } else { (old self).left_at(other, now) }
    }
  }

  claim if succeeds { @loses_only_the_open_stage((old self).at(now)) }

  @check_open(stage, now)
  self = @at(now)
  @left[stage] = 0
}

// ## What the claims measure by

// How long the timer has been running since its `left` was true.
pub spec fn Timer.passed(self, now: Moment) -> Int {
  if @pace is :running(since) { max(now.ms() - since.ms(), 0) } else { 0 }
}

// A stage has what remains until it and all before it have run out, but no more than it had.
pub spec fn Timer.left_at(self, stage: Int, now: Moment) -> Int {
  if 0 <= stage < @left.size {
    min(@left[stage], max(@left[..stage].sum() + @left[stage] - @passed(now), 0))
  } else {
    0
  }
}

// The timer is running, the stages before this one have run out, and this one hasn't.
pub spec fn Timer.runs(self, stage: Int, now: Moment) -> Bool {
  @pace is :running(_)
    and 0 <= stage < @left.size
    and @left[..stage].sum() <= @passed(now) < @left[..stage].sum() + @left[stage]
}

// The timer has been started, and some stage hasn't run out.
pub spec fn Timer.is_mid_exam(self, now: Moment) -> Bool {
  @pace is not :waiting and any stage in 0..@left.size { @left_at(stage, now) > 0 }
}

// However often a timer is brought up to date and saved, it reads as if it never had been.
pub proof fn saving_changes_nothing(timer: Timer, saved_at: Moment, now: Moment, stage: Int) {
  require saved_at <= now, not (timer.pace is :running(since) and saved_at < since)
  claim timer.at(saved_at).left_at(stage, now) == timer.left_at(stage, now)
}

// Once a stage's time has run out, it isn't open at any later time.
pub proof fn a_late_stage_is_not_open(timer: Timer, stage: Size, ran_out: Moment, now: Moment) {
  require stage < timer.left.size, timer.at(ran_out).left[stage] == 0, ran_out <= now
  claim not timer.is_open(stage, now)
}

// However long the sections and breaks before it were, a stage has all its time when it opens.
pub proof fn a_stage_keeps_its_time_until_it_opens(
  timer: Timer,
  open: Size,
  later: Size,
  now: Moment,
) {
  require timer.runs(open, now), open < later < timer.left.size
  claim timer.left_at(later, now) == timer.left[later]
}

// The stage that a candidate is told they're in is the one, and the only one, that's open.
pub proof fn the_current_stage_is_the_open_one(timer: Timer, stage: Size, now: Moment) {
  require timer.pace is :running(_)
  claim timer.is_open(stage, now) == (timer.at(now).current() == stage)

  if stage < timer.left.size { stages_run_out_in_order(timer, stage, now) }
}

proof fn stages_run_out_in_order(timer: Timer, stage: Size, now: Moment) {
  require stage <= timer.left.size
  claim (timer.left[..stage].sum() <= timer.passed(now))
    == every earlier in 0..stage { timer.left_at(earlier, now) == 0 }

  if stage > 0 { stages_run_out_in_order(timer, stage - 1, now) }
}

// The rules and the routes both find a section's stage by these, so tie them to the plan.
pub proof fn stages_follow_the_plan(sections: Plan, at: Size) {
  require at < sections.size
  claim Timer(sections).left[section_stage(at)] == sections[at].minutes * 60_000
  claim Timer(sections).left[break_stage(at)] == sections[at].break_minutes * 60_000
}
