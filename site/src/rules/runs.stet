// Lists in which equal neighbors are gathered.

part promises/runs

pub data Run<T> { item: T, times: Int }

// Gathers equal neighbors, so a, a, b becomes two of a and one of b.
pub fn runs_of<T: Equal + Copy + Owned>(items: [T]) -> List<Run<T>> {
  claim spread(result) == items
  claim result.size <= items.size
  claim every run in result { 1 <= run.times <= items.size and items.has(run.item) }

  var runs = List<Run<T>>()
  for at, item in items {
    invariant spread(runs) == items[..at] and runs.size <= at
    invariant every run in runs { 1 <= run.times <= at and items.has(run.item) }

    if runs.last() is some(last) and last.item == item {
      runs[runs.size - 1].times += 1
    } else {
      runs.push(Run { item, times: 1 })
    }
  }

  runs
}

expect runs_of([7, 7, 8, 7]).map(run => (run.item, run.times)) == [(7, 2), (8, 1), (7, 1)]
expect runs_of(List<Int>()).is_empty()
