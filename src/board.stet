// What the tasks of one comparison share: the work that's left, and what has been found.
import tasks
import ./coverage { Reason, Stretch, Verdict }
import ./findings { WrongRow }
import ./ranges { Range }
import ./recheck { Suspect }
import ./search { Step }

pub const changed = tasks.Notify.new()

pub shared port Board = State {
  offer,
  take_range,
  finish_range,
  has_range_or_none_to_come,
  take_suspects,
  has_suspects_or_none_to_come,
  clear,
  confirm,
  look_later,
  leave,
  take_found,
}

// A key that's never given a verdict is reported as not reached, so work may be dropped safely.
pub data Found {
  stretches: List<Stretch> = [],
  wrong: List<WrongRow> = [],
  cleared: Size = 0,  // Suspects that turned out to be changes on their way.
}

pub type State {
  pending: List<Range> = [],  // A stack, so that it stays small however large the table is.
  in_progress: Size = 0,
  suspects: List<Suspect> = [],
  found: Found = Found {},
}

pub fn State.new() -> State { State {} }

fn State.offer(edit self, pieces: List<Range>) {
  @pending.append(pieces.reversed())
  changed.wake_all()
}

fn State.is_search_over(self) -> Bool { @pending.is_empty() and @in_progress == 0 }

fn State.has_range_or_none_to_come(self) -> Bool { not @pending.is_empty() or @is_search_over() }

fn State.take_range(edit self) -> Range? {
  range = try @pending.pop()
  @in_progress += 1
  range
}

fn State.finish_range(edit self, range: Range, take step: Step) {
  @in_progress -= 1
  match take step {
    :matches => @mark(range, :matching)
    :split(pieces) => @offer(pieces)
    :listed(matching, suspects) => {
      for run in matching { @mark(run, :matching) }
      for seen in take suspects { @suspects.push(Suspect { seen }) }
    }
    :unexamined(reason) => @mark(range, :unexamined(reason))
  }

  changed.wake_all()
}

fn State.has_suspects_or_none_to_come(self) -> Bool {
  not @suspects.is_empty() or @is_search_over()
}

fn State.take_suspects(edit self) -> List<Suspect> { replace(edit @suspects, []) }

fn State.clear(edit self, key: Int) {
  @found.cleared += 1
  @mark(Range.of_key(key), :matching)
}

fn State.confirm(edit self, take row: WrongRow) {
  @mark(Range.of_key(row.key), :differing)
  @found.wrong.push(row)
}

fn State.look_later(edit self, take suspect: Suspect) { @suspects.push(suspect) }

fn State.leave(edit self, key: Int, reason: Reason) {
  @mark(Range.of_key(key), :unexamined(reason))
}

fn State.mark(edit self, range: Range, verdict: Verdict) {
  @found.stretches.push(Stretch { range, verdict })
}

fn State.take_found(edit self) -> Found { replace(edit @found, Found {}) }
