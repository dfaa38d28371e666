// The questions that the two databases can be asked. None of them changes anything.
import ./ranges { Range }

pub type Side = source | warehouse

pub data Summary {
  count: Size,
  checksum: i128,    // The sum of the rows' digests.
  occupied: Range?,  // From the smallest key that has a row to the largest.
}

// Identifies a row's contents without holding them.
pub data Stamp {
  key: Int,
  digest: Int,    // A hash of the key and the compared columns, worked out alike on both sides.
  version: Text,  // Changes at every write to the row. Only versions from one side can be compared.
}

// There's a value for each compared column.
pub data Row { stamp: Stamp, values: List<Text?> }

pub type Unanswered = timed_out | failed | stopped
pub type Reply<T> = answer(T) | problem(Unanswered)

// Call these through the module `ask`, which limits the load.
pub port Databases {
  occupied(side: Side, range: Range) within forever -> Reply<Range?>
  summary(side: Side, range: Range) within forever -> Reply<Summary>
  stamps(side: Side, range: Range) within forever -> Reply<List<Stamp>>
  rows(side: Side, keys: [Int]) within forever -> Reply<List<Row>>

  // How many rows have a null key, and so are in no range.
  keyless(side: Side) within forever -> Reply<Size>

  // For the source, a position at or after every change that can be seen there. For the warehouse,
  // one up to which every change has been copied, or none if nothing has been.
  position(side: Side) within forever -> Reply<Int?>
}
