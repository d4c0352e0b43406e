// An exam's pass mark, and what it takes to meet it.
import json { Json }
import server/store
import ./marking { Score }
import ./result_terms { meets, tallies_of }

pub type PassPercent = Int where 1 <= it <= 100
pub type Minimum = Int where 0 <= it <= 100

// `sections` has a minimum percent for each of the plan's sections.
pub data PassMark is Json { percent: PassPercent, sections: List<Minimum> }

// By the exam's id. Marks are kept apart from exams, which never change.
pub type PassMarks = store.Table<Text, PassMark>

// A section in which no question counts is excused, but a paper like that doesn't meet the mark.
pub fn PassMark.is_met_by(self, sections: [Score]) -> Bool {
  require sections.size == @sections.size
  claim result == meets(tallies_of(sections), self)

  reached = marking.total(sections).percent() else return false
  reached >= @percent and every at, section in sections {
    not (section.percent() is some(percent) and percent < @sections[at])
  }
}
