// Decides whether a connection got further than the earlier ones of this run.
import /share/protocol { Question }

// Where a question begins. Rounds go through the old copy in order, each has smaller blocks than
// the last, and a retry's have longer checksums.
data Place { strong_size: Int, fineness: Int, offset: Int }

Place is Ordered

pub type Progress {
  pub readonly steps: Size = 0,  // goes up whenever fetch gets further
  furthest: Place? = none,
}

pub fn Progress.new() -> Progress { Progress {} }

// This goes by what's asked and not by what was sent, much of which may be lost in a buffer.
pub fn Progress.note_question(edit self, question: Question) {
  run = question.runs.first() else return
  place = Place {
    strong_size: question.scheme.strong_size,
    fineness: -question.block_size,
    offset: run.offset,
  }

  if @furthest is some(furthest) and place <= furthest { return }
  @furthest = place
  @steps += 1
}
