// Decides whether a connection got further than the earlier ones of this run.
import /share/protocol { Question }
import ./draft { Draft }

// A new version or a failed check begins the draft again, and building that is progress too. But
// it can't be for ever, so after this many, a draft has to outgrow all the earlier ones.
const max_setbacks = 12

// Where a question begins. Rounds go through the old copy in order, each has smaller blocks than
// the last, and a retry's have longer checksums.
data Place { strong_size: Int, fineness: Int, offset: Int }

Place is Ordered

// How things stood when the latest connection began.
data Start { steps: Size = 0, appended: Size = 0 }

pub type Progress {
  steps: Size = 0,  // goes up whenever fetch gets further
  start: Start = Start {},
  furthest: Place? = none,
  latest: Size = 0,  // the draft's size when it was last added to
  longest: Size = 0,
  setbacks: Size = 0,  // since the longest draft
}

pub fn Progress.new() -> Progress { Progress {} }

pub fn Progress.begin_connection(edit self, draft: Draft) {
  @start = Start { steps: @steps, appended: draft.appended }
}

// Returns true if that connection got further.
pub fn Progress.end_connection(edit self, draft: Draft) -> Bool {
  if draft.appended > @start.appended and draft.size > 0 { @note_draft(draft.size) }
  @steps > @start.steps
}

// This goes by what's asked and not by what was sent, much of which may be lost in a buffer.
pub fn Progress.note_question(edit self, question: Question) {
  run = question.runs.first() else return
  place = Place {
    strong_size: question.scheme.strong_size,
    fineness: -question.block_size,
    offset: run.offset,
  }

  if @furthest is some(furthest) and place <= furthest { return }
  @furthest = place
  @steps += 1
}

// Call this when a connection has left new bytes in the draft.
fn Progress.note_draft(edit self, size: Size) {
  claim if size > old @longest { @steps > old @steps }

  // Each step uses up something that can run out.
  claim if @steps > old @steps {
    @longest > old @longest
      or (old @setbacks < @setbacks < max_setbacks)
      or (@setbacks == old @setbacks and @latest > old @latest)
  }

  if size > @longest {
    @longest = size
    @setbacks = 0
  } else if size <= @latest {
    @setbacks += 1
  }

  @latest = size
  if @setbacks < max_setbacks { @steps += 1 }
}

// Another version needs rounds of its own, which repeat nothing.
pub fn Progress.note_other_version(edit self) {
  if @setbacks < max_setbacks { @furthest = none }
}
