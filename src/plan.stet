// An exam's plan: its sections, their times, and the questions that each one needs.
import ./bank { Kind }

pub const max_questions = 500  // on one paper
pub const max_sections = 50
pub const max_minutes = 1_440

pub type Title = Text where not it.is_blank() and it.size <= 200
pub type Minutes = Int where 1 <= it <= max_minutes
pub type BreakMinutes = Int where 0 <= it <= max_minutes
pub type Count = Int where 1 <= it <= max_questions

// If a section has several needs of one kind, they add up.
pub data Need { kind: Kind, count: Count }
pub type Needs = List<Need> where 1 <= it.size <= max_questions

// The break comes after the section.
pub data Section { title: Title, minutes: Minutes, break_minutes: BreakMinutes, needs: Needs }

pub type Plan = List<Section> where 1 <= it.size <= max_sections

// How many questions of each kind the whole paper needs.
pub fn totals(plan: [Section]) -> Map<Kind, Int> {
  var counts = Map<Kind, Int>()
  for section in plan {
    for need in section.needs { counts.get_or_insert(need.kind, 0) += need.count }
  }

  counts
}
