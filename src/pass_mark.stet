// An exam's pass mark.
import json { Json }
import server/store

pub type PassPercent = Int where 1 <= it <= 100
pub type Minimum = Int where 0 <= it <= 100

// `sections` has a minimum percent for each of the plan's sections.
pub data PassMark is Json { percent: PassPercent, sections: List<Minimum> }

// By the exam's id. Marks are kept apart from exams, which never change.
pub type PassMarks = store.Table<Text, PassMark>
