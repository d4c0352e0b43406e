// One candidate's attempt at an exam, and how it's shown to them and to staff.
import json { Json }
import server/store
import ./plan { Plan }
import ./timer { Timer }

// `candidate` is a member's id, and `exam` is an exam's.
pub data Sitting { exam: Text, candidate: Text, candidate_name: Text, timer: Timer }

pub data SittingIndexes { exam: store.Index<Text>, candidate: store.Index<Text> }

pub SittingIndexes is store.Indexes<Text, Sitting> {
  fn add_keys(edit self, _id: Text, sitting: Sitting) {
    @exam.add(sitting.exam)
    @candidate.add(sitting.candidate)
  }
}

pub type Sittings = store.Table<Text, Sitting, store.InMemory, SittingIndexes>

pub type Status = waiting | in_section | on_break | paused | finished
pub Status is Json

pub fn Sitting.status(self, now: Moment) -> Status {
  stage = @timer.at(now).current() else return :finished
  match @timer.pace {
    :waiting => :waiting
    :paused => :paused
    :running(_) => if stage % 2 == 0 { :in_section } else { :on_break }
  }
}

pub data SectionClock is Json { title: Text, left_ms: Int, break_left_ms: Int }

// `section` is the one that's under way, or that the break follows.
pub data SittingView {
  id: Text,
  exam: Text,
  title: Text,
  candidate: Text,
  status: Status,
  section: Int?,
  sections: List<SectionClock>,
}

pub SittingView is Json { writes_null = true }

pub fn Sitting.view(self, id: Str, title: Str, sections: Plan, now: Moment) -> SittingView {
  clocks = @timer.at(now)
  SittingView {
    id,
    exam: @exam,
    title,
    candidate: @candidate_name,
    status: @status(now),
    section: if clocks.pace is :waiting { none } else { clocks.current().map(stage => stage / 2) },
    sections: List.filled_by(sections.size, at => SectionClock {
      title: sections[at].title,
      left_ms: clocks.left[timer.section_stage(at)],
      break_left_ms: clocks.left[timer.break_stage(at)],
    }),
  }
}
