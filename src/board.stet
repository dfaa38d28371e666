// What the tasks of one comparison share: the work that's left, and what has been found.
import tasks
import ./coverage { Reason, Stretch, Verdict, says }
import ./findings { WrongRow }
import ./ranges { Range }
import ./recheck { Suspect }
import ./search { Step }

pub const changed = tasks.Notify.new()

pub shared port Board = State {
  offer,
  take_range,
  finish_range,
  has_range_or_none_to_come,
  take_suspects,
  has_suspects_or_none_to_come,
  count_recheck,
  has_given_up_rechecking,
  clear,
  confirm,
  look_later,
  leave,
  progress,
  take_found,
}

pub table Stop | explanation: Str {
  unanswered   | "too many queries in a row went unanswered"
  enough_wrong | "it had found as many wrong rows as --max-wrong asks for"
  out_of_time  | "its time limit passed"
  interrupted  | "it was interrupted"
}

pub data Patience {
  // A table that's locked times out for every range, so without this it would be split forever.
  max_failures: Int,
  max_wrong: Int? = none,
  // The search rests while this many suspects are waiting, so that they can't fill the memory.
  max_waiting: Int = 100_000,
}

// A key that's never given a verdict is reported as not reached, so work may be dropped safely.
pub data Found {
  stretches: List<Stretch> = [],
  wrong: List<WrongRow> = [],
  cleared: Size = 0,   // Suspects that turned out to be changes on their way.
  stop: Stop? = none,  // Why no more ranges were taken.
}

fn Found.mark(edit self, range: Range, verdict: Verdict) {
  claim every key: Int, other: Verdict {
    says(@stretches, key, other)
      == (says(old @stretches, key, other) or (range.has(key) and other == verdict))
  }

  @stretches.push(Stretch { range, verdict })
}

pub type State {
  patience: Patience,
  pending: List<Range> = [],  // A stack, so that it stays small however large the table is.
  in_progress: Size = 0,
  examined: Size = 0,
  suspects: List<Suspect> = [],
  undecided: Size = 0,        // Those suspects, and the ones in the current round of rechecks.
  failed_ranges: Size = 0,    // In a row.
  failed_rechecks: Size = 0,  // In a row.
  found: Found = Found {},
}
  claim lists_each_differing_key(@found.stretches, @found.wrong)

// The differing keys are exactly those of the wrong rows.
pub spec fn lists_each_differing_key(stretches: [Stretch], wrong: [WrongRow]) -> Bool {
  every key: Int {
    says(stretches, key, :differing) == wrong.any(row => row.key == key)
  }
}

// The one change to the verdicts is that this key got this one.
spec fn gives_only(before: Found, after: Found, decided: Int, given: Verdict) -> Bool {
  every key: Int, verdict: Verdict {
    says(after.stretches, key, verdict)
      == (says(before.stretches, key, verdict) or (key == decided and verdict == given))
  }
}

// Whether examining a range ended in this verdict for this key.
spec fn settles(step: Step, range: Range, key: Int, verdict: Verdict) -> Bool {
  match step {
    :matches => range.has(key) and verdict is :matching
    :listed(matching, _) => matching.any(run => run.has(key)) and verdict is :matching
    :unexamined(reason) => range.has(key) and verdict is :unexamined(given) and given == reason
    :split(_) => false
  }
}

pub fn State.new(patience: Patience) -> State {
  claim result.found.stretches.is_empty()

  State { patience }
}

fn State.offer(edit self, pieces: List<Range>) {
  claim @found == old @found

  if @found.stop is none { @pending.append(pieces.reversed()) }
  changed.wake_all()
}

// The suspects that were already found are still rechecked.
fn State.stop_searching(edit self, why: Stop) {
  if @found.stop is none { @found.stop = why }
  @pending.clear()
  changed.wake_all()
}

fn State.is_search_over(self) -> Bool { @pending.is_empty() and @in_progress == 0 }

fn State.has_range_or_none_to_come(self) -> Bool {
  (not @pending.is_empty() and @suspects.size < @patience.max_waiting) or @is_search_over()
}

fn State.take_range(edit self) -> Range? {
  claim @found == old @found

  range = try @pending.pop()
  @in_progress += 1
  range
}

fn State.finish_range(edit self, range: Range, take step: Step) {
  // A range that was split or given up on leaves no match behind.
  claim if old step is :split(_) | :unexamined(_) {
    @found.stretches.count(each => each.verdict is :matching)
      == (old @found).stretches.count(each => each.verdict is :matching)
  }

  // The step's verdicts go to the keys that it's about, and to no others.
  claim every key: Int, verdict: Verdict {
    says(@found.stretches, key, verdict)
      == (says((old @found).stretches, key, verdict) or settles(old step, range, key, verdict))
  }

  // Its suspects all wait for a recheck, and its pieces are all queued unless the search has
  // stopped.
  claim @suspects.map(suspect => suspect.seen)
    == (old @suspects).map(suspect => suspect.seen)
      + if old step is :listed(_, suspects) { suspects } else { [] }
  claim if old step is :split(pieces) and @found.stop is none {
    @pending == old @pending + pieces.reversed()
  }

  @in_progress -= 1
  @examined += 1
  match step {
    :matches | :listed(_, _) => @failed_ranges = 0
    :unexamined(:timed_out | :failed) => @failed_ranges += 1
    :unexamined(_) | :split(_) => {}
  }

  if @failed_ranges >= @patience.max_failures { @stop_searching(:unanswered) }

  match take step {
    :matches => @found.mark(range, :matching)
    :split(pieces) => @offer(pieces)
    :listed(matching, suspects) => {
      for run in matching { @found.mark(run, :matching) }
      @undecided += suspects.size
      for seen in take suspects { @suspects.push(Suspect { seen }) }
    }
    :unexamined(reason) => @found.mark(range, :unexamined(reason))
  }

  changed.wake_all()
}

fn State.has_suspects_or_none_to_come(self) -> Bool {
  not @suspects.is_empty() or @is_search_over()
}

fn State.take_suspects(edit self) -> List<Suspect> {
  claim @found == old @found and result == old @suspects and @suspects.is_empty()

  changed.wake_all()
  replace(edit @suspects, [])
}

fn State.count_recheck(edit self, was_answered: Bool) {
  claim @found.stretches == (old @found).stretches

  @failed_rechecks = if was_answered { 0 } else { @failed_rechecks + 1 }
  if @has_given_up_rechecking() { @stop_searching(:unanswered) }
}

fn State.has_given_up_rechecking(self) -> Bool { @failed_rechecks >= @patience.max_failures }

fn State.clear(edit self, key: Int) {
  claim gives_only(old @found, @found, key, :matching)

  @found.cleared += 1
  @undecided -= 1
  @found.mark(Range.of_key(key), :matching)
}

fn State.confirm(edit self, take row: WrongRow) {
  claim gives_only(old @found, @found, (old row).key, :differing)
  claim @found.wrong == (old @found).wrong + [old row]

  @undecided -= 1
  @found.mark(Range.of_key(row.key), :differing)
  @found.wrong.push(row)
  if @patience.max_wrong is some(most) and @found.wrong.size >= most {
    @stop_searching(:enough_wrong)
  }
}

fn State.look_later(edit self, take suspect: Suspect) {
  claim @found == old @found and @suspects == old @suspects + [old suspect]

  @suspects.push(suspect)
}

fn State.leave(edit self, key: Int, reason: Reason) {
  claim gives_only(old @found, @found, key, :unexamined(reason))

  @undecided -= 1
  @found.mark(Range.of_key(key), :unexamined(reason))
}

fn State.progress(self) -> LogLine {
  left = @pending.size + @in_progress
  "ranges: {@examined} examined, {left} queued; rows: {@undecided} to recheck, {@found.wrong.size} wrong"
}

fn State.take_found(edit self) -> Found {
  claim result == old @found
  claim lists_each_differing_key(result.stretches, result.wrong)

  replace(edit @found, Found {})
}
