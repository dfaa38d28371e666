// Asks the databases questions, while limiting the load on each.
import backoff
import semaphore { Semaphore }
import tasks
import ./databases { Databases, Reply, Row, Side, Stamp, Summary, Unanswered }
import ./ranges { Range }

// Each has a permit for every query that its database may be running at once.
pub shared port SourceSlots = Semaphore
pub shared port WarehouseSlots = Semaphore

pub data Pace {
  timeout: Duration,            // How long a query may run. Waiting for a slot doesn't count.
  source_pause: Duration = 0s,  // How long a slot rests after each query.
  warehouse_pause: Duration = 0s,
}

const max_attempts = 3

pub fn occupied(pace: Pace, side: Side, range: Range) -> Range? {
  query(pace, side, () => if Databases.occupied(side, range) is :ok(reply) {
    reply
  } else {
    :problem(:failed)
  })
}

pub fn summary(pace: Pace, side: Side, range: Range) -> Summary {
  claim if succeeds {
    any Databases.summary(asked_side, asked) returned reply {
      asked_side == side and asked == range and reply is :ok(:answer(answer)) and answer == result
    }
  }

  query(pace, side, () => if Databases.summary(side, range) is :ok(reply) {
    reply
  } else {
    :problem(:failed)
  })
}

pub fn stamps(pace: Pace, side: Side, range: Range) -> List<Stamp> {
  claim if succeeds {
    any Databases.stamps(asked_side, asked) returned reply {
      asked_side == side and asked == range and reply is :ok(:answer(answer)) and answer == result
    }
  }

  query(pace, side, () => if Databases.stamps(side, range) is :ok(reply) {
    reply
  } else {
    :problem(:failed)
  })
}

pub fn rows(pace: Pace, side: Side, keys: [Int]) -> List<Row> {
  claim if succeeds {
    any Databases.rows(asked_side, asked) returned reply {
      asked_side == side and asked == keys and reply is :ok(:answer(answer)) and answer == result
    }
  }

  query(pace, side, () => if Databases.rows(side, keys) is :ok(reply) {
    reply
  } else {
    :problem(:failed)
  })
}

pub fn keyless(pace: Pace, side: Side) -> Size {
  claim if succeeds { Databases.keyless(side) returned :ok(:answer(result)) }

  query(pace, side, () => if Databases.keyless(side) is :ok(reply) {
    reply
  } else {
    :problem(:failed)
  })
}

pub fn position(pace: Pace, side: Side) -> Int? {
  claim if succeeds { Databases.position(side) returned :ok(:answer(result)) }

  query(pace, side, () => if Databases.position(side) is :ok(reply) {
    reply
  } else {
    :problem(:failed)
  })
}

// Asks the source and the warehouse at once. If one has no answer, the other isn't canceled, since
// its slot would then miss its pause.
pub fn both<T: Owned>(question: concurrent fn(Side) -> T fails Unanswered) -> (T, T) {
  replies = tasks.all(
    () => Reply<T>.answer(question(:source)) catch problem { :problem(problem) },
    () => Reply<T>.answer(question(:warehouse)) catch problem { :problem(problem) },
  )
  match take replies {
    (:answer(source), :answer(warehouse)) => (source, warehouse)
    (:problem(problem), _) | (_, :problem(problem)) => fail problem
  }
}

// A query that fails is sent again. One that times out isn't, since it would only add to the load.
fn query<T: Owned>(pace: Pace, side: Side, send: fn() -> Reply<T>) -> T {
  var retries = backoff.Backoff.new(max_attempts, first_delay: 1s)
  loop {
    return in_slot(pace, side, send) catch problem {
      if problem is :failed and retries.wait() { continue }
      fail if tasks.is_canceled() { Unanswered.stopped } else { problem }
    }
  }
}

fn in_slot<T: Owned>(pace: Pace, side: Side, send: fn() -> Reply<T>) -> T {
  match side {
    :source => semaphore.with_permit(SourceSlots, () => run(pace.timeout, pace.source_pause, send))
    :warehouse =>
      semaphore.with_permit(WarehouseSlots, () => run(pace.timeout, pace.warehouse_pause, send))
  } catch tasks.CancelReason(_) {
    fail Unanswered.stopped
  }
}

// Whatever comes back from a query that was interrupted is thrown away.
fn run<T: Owned>(timeout: Duration, pause: Duration, send: fn() -> Reply<T>) -> T {
  outcome = tasks.within(timeout, send)
  if pause > 0s { _ = tasks.sleep(pause) }

  match take outcome {
    :whole(:answer(answer)) => answer
    :whole(:problem(problem)) => fail problem
    :cut_short(_) => fail Unanswered.timed_out
  }
}
