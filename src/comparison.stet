// Runs a whole comparison. Several tasks search ranges, while another rechecks their suspects.
import semaphore { Semaphore }
import tasks
import ./ask { Pace, SourceSlots, WarehouseSlots }
import ./board { Board, Patience, Stop }
import ./changes { Column }
import ./coverage { Coverage, Reason, Verdict, says }
import ./findings { WrongRow }
import ./ranges { every_key }
import ./recheck { Batch, Suspect }
import ./search { Narrowing }

const progress_interval = 10s

pub type Positive = Int where 1 <= it

pub data Plan {
  columns: List<Column>,
  pace: Pace,
  narrowing: Narrowing,
  source_slots: Positive,
  warehouse_slots: Positive,
  max_wait: Duration,  // How long each round of rechecks waits for the warehouse.
  max_rechecks: Positive,
  patience: Patience,
}

// How many rows have a null key, and so are in no range. It's none if they couldn't be counted.
pub data Keyless { source: Size?, warehouse: Size? }

pub data Outcome {
  coverage: Coverage,
  wrong: List<WrongRow>,  // In order of key.
  cleared: Size,
  keyless: Keyless,
  stop: Stop?,  // Why some keys weren't reached.
}

// If the task is canceled, this returns what was found by then.
pub fn run(plan: Plan) -> Outcome {
  // The outcome has the board's verdicts, and a wrong row for each key that differs.
  claim any board.State.take_found(_) returned found {
    is_permutation(result.wrong, found.wrong) and every key: Int, verdict: Verdict {
      if verdict != :unexamined(:not_reached) {
        says(result.coverage.stretches, key, verdict) == says(found.stretches, key, verdict)
      }
    }
  }

  claim board.lists_each_differing_key(result.coverage.stretches, result.wrong)

  // The board hears of a range only what examining that very range found.
  claim before Board.finish_range(range, step) {
    any search.examine(_, _, asked) returned found { asked == range and found == step }
  }

  // A key is cleared or blamed only if that was the outcome of a second look at that very key.
  claim before Board.clear(key) {
    any recheck.look_again(_, batch) returned outcomes {
      any at, suspect in batch.suspects {
        suspect.seen.key == key and outcomes.get(at) is some(:cleared)
      }
    }
  }

  claim before Board.confirm(row) {
    any recheck.look_again(_, batch) returned outcomes {
      any at, suspect in batch.suspects {
        suspect.seen.key == row.key and outcomes.get(at) is some(:wrong(_, _))
      }
    }
  }

  // A recheck starts from what the look before it really saw.
  claim before Board.look_later(suspect) {
    any recheck.look_again(_, _) returned outcomes {
      outcomes.any(outcome => outcome is :changed(seen) and seen == suspect.seen)
    }
  }

  claim before recheck.wait_for_copying(_, _, suspects) {
    any board.State.take_suspects(_) returned taken { taken == suspects }
  }

  with SourceSlots = Semaphore.new(plan.source_slots),
      WarehouseSlots = Semaphore.new(plan.warehouse_slots),
      Board = board.State.new(plan.patience) {
    keyless = count_keyless(plan.pace)
    tasks.cancel_when(() => work(plan), log_progress)

    var found = Board.take_found()
    found.wrong.sort_by_int(row => row.key)
    covered = Coverage.of(found.stretches)
    is_unfinished = covered.stretches.any(stretch => stretch.verdict == :unexamined(:not_reached))
    Outcome {
      coverage: covered,
      wrong: take found.wrong,
      cleared: found.cleared,
      keyless,
      stop: if is_unfinished { found.stop else outside_stop() } else { none },
    }
  }
}

fn count_keyless(pace: Pace) -> Keyless {
  claim if result.source is some(count) { ask.keyless(side: :source) returned count }
  claim if result.warehouse is some(count) { ask.keyless(side: :warehouse) returned count }

  (source, warehouse) = tasks.all(
    () => some(ask.keyless(pace, :source)) catch _ { none },
    () => some(ask.keyless(pace, :warehouse)) catch _ { none },
  )
  Keyless { source, warehouse }
}

fn work(plan: Plan) {
  // A checksum of the whole table would use only one slot, so it's split from the start.
  Board.offer(search.split_unseen(plan.pace, plan.narrowing, every_key))

  searchers = max(plan.source_slots, plan.warehouse_slots)
  _ = tasks.all(
    () => tasks.each_index(searchers, _ => search_ranges(plan)),
    () => recheck_suspects(plan),
  )
}

fn log_progress() {
  while tasks.sleep(progress_interval) is :woke { Log.line("rowdiff: {Board.progress()}") }
}

fn outside_stop() -> Stop? {
  if (try tasks.cancel_reason()) is :timed_out { :out_of_time } else { :interrupted }
}

fn wait_until(is_ready: nonblocking fn() -> Bool) -> Bool {
  board.changed.wait_until(forever, is_ready) and not tasks.is_canceled()
}

fn search_ranges(plan: Plan) {
  while wait_until(() => Board.has_range_or_none_to_come()) {
    range = Board.take_range() else return
    Board.finish_range(range, search.examine(plan.pace, plan.narrowing, range))
  }
}

// Suspects that turn up during a round wait for the next, since its position may be before theirs.
fn recheck_suspects(plan: Plan) {
  while wait_until(() => Board.has_suspects_or_none_to_come()) {
    suspects = Board.take_suspects()
    if suspects.is_empty() or Board.has_given_up_rechecking() { return }

    batches = recheck.wait_for_copying(plan.pace, plan.max_wait, suspects) catch reason {
      leave(suspects, reason)
      continue
    }

    at_once = max(plan.source_slots, plan.warehouse_slots)
    tasks.each_index(batches.size, max_tasks: at_once, at => recheck_batch(plan, batches[at]))
  }
}

fn recheck_batch(plan: Plan, batch: Batch) {
  if Board.has_given_up_rechecking() { return }
  outcomes = recheck.look_again(plan.pace, batch) catch problem {
    match problem {
      :stopped => {}
      :timed_out if batch.suspects.size > 1 => for half in batch.halves() {
        recheck_batch(plan, half)
      }
      :timed_out | :failed => {
        Board.count_recheck(was_answered: false)
        leave(batch.suspects, search.reason_for(problem))
      }
    }

    return
  }

  Board.count_recheck(was_answered: true)
  for at, outcome in outcomes {
    key = batch.suspects[at].seen.key
    rechecks = batch.suspects[at].rechecks + 1
    match outcome {
      :cleared => Board.clear(key)
      :wrong(source, warehouse) => Board.confirm(WrongRow.of(plan.columns, key, source, warehouse))
      :changed(seen) if rechecks < plan.max_rechecks => Board.look_later(Suspect { seen, rechecks })
      :changed(_) => Board.leave(key, :kept_changing)
    }
  }
}

fn leave(suspects: [Suspect], reason: Reason) {
  for suspect in suspects { Board.leave(suspect.seen.key, reason) }
}
