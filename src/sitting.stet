// One candidate's attempt at an exam, and how it's shown to them and to staff.
import error
import json { Json }
import server/store
import ./plan { Plan }
import ./timer { Timer }

// `candidate` is a member's id, and `exam` is an exam's.
pub data Sitting { exam: Text, candidate: Text, candidate_name: Text, timer: Timer }

pub data SittingIndexes {
  exam: store.Index<Text>,
  candidate: store.Index<Text>,
  stage_ends: store.Due,
}

pub SittingIndexes is store.Indexes<Text, Sitting> {
  fn add_keys(edit self, _id: Text, sitting: Sitting) {
    @exam.add(sitting.exam)
    @candidate.add(sitting.candidate)
    @stage_ends.add(sitting.timer.stage_ends())
  }
}

pub type Sittings = store.Table<Text, Sitting, store.InMemory, SittingIndexes>

// The timer's stages for a section that a request names. They fail with 404 if there's none such.
pub fn Sitting.section_stage(self, section: Size) -> Size { @found(timer.section_stage(section)) }
pub fn Sitting.break_stage(self, section: Size) -> Size { @found(timer.break_stage(section)) }

fn Sitting.found(self, stage: Int) -> Size {
  if stage >= @timer.left.size { fail error.not_found("there's no such section") }
  stage
}

pub type Status = waiting | in_section | on_break | paused | finished
pub Status is Json

pub fn Sitting.status(self, now: Moment) -> Status {
  claim (result is :finished) == every at in 0..@timer.left.size { @timer.left_at(at, now) == 0 }

  stage = @timer.at(now).current() else return :finished
  match @timer.pace {
    :waiting => :waiting
    :paused => :paused
    :running(_) => if stage % 2 == 0 { :in_section } else { :on_break }
  }
}

pub data SectionClock is Json { title: Text, left_ms: Int, break_left_ms: Int }

// `section` is the one that's under way, or that the break follows. `as_of_ms` is the server's
// time when the clocks were read, in milliseconds since 1970.
pub data SittingView {
  id: Text,
  exam: Text,
  title: Text,
  candidate: Text,
  status: Status,
  section: Int?,
  as_of_ms: Int,
  sections: List<SectionClock>,
}

pub SittingView is Json { writes_null = true }

pub fn Sitting.view(self, id: Str, title: Str, sections: Plan, now: Moment) -> SittingView {
  claim result.id == id
    and result.sections.size == sections.size
    and result.shows_clocks_of(self, now)

  clocks = @timer.at(now)
  SittingView {
    id,
    exam: @exam,
    title,
    candidate: @candidate_name,
    status: @status(now),
    section: if clocks.pace is :waiting { none } else { clocks.current().map(stage => stage / 2) },
    as_of_ms: now.ms(),
    sections: List.filled_by(sections.size, at => SectionClock {
      title: sections[at].title,
      left_ms: clocks.left[timer.section_stage(at)],
      break_left_ms: clocks.left[timer.break_stage(at)],
    }),
  }
}

pub spec fn SittingView.shows_clocks_of(self, sitting: Sitting, now: Moment) -> Bool {
  @as_of_ms == now.ms() and every at, clock in @sections {
    clock.left_ms == sitting.timer.left_at(2 * at, now)
      and clock.break_left_ms == sitting.timer.left_at(2 * at + 1, now)
  }
}
