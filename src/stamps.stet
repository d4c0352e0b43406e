// What's saved of each revision, and the stamp that puts revisions and releases in order. A
// revision is a question's withdrawal, or a correction of its key.
import server/store

// When a release or a revision was made. The machine's clock can be set back, so they're put in
// order by how many revisions there had been. A revision counts itself.
pub data Stamp { at: Moment, revisions: Size }

// The field was first saved when withdrawals were the only revisions. It keeps that name on the
// disk, so that existing data still opens.
pub Stamp is store.Row { revisions as "withdrawals" }

// By the question's id. Older data has withdrawn questions that aren't here.
pub type Withdrawals = store.Table<Text, Stamp>

// A change of a question's key, from one of its choices to another.
pub data Correction { stamp: Stamp, from: Size, to: Size }

// It gives or takes the point of someone who picked that choice.
pub fn Correction.affects(self, choice: Int?) -> Bool { choice == @from or choice == @to }

// By the question's id, oldest first.
pub type Corrections = store.Table<Text, List<Correction>>
