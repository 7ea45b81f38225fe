pub data Run<T> { item: T, times: Int }

pub spec fn repeated<T>(items: [T], times: Int) -> [T] {
  claim result.size == items.size * max(times, 0)

  if times <= 0 { [] } else { repeated(items, times - 1) + items }
}

// Gathers equal neighbors, so a, a, b becomes two of a and one of b.
pub fn runs_of<T: Equal + Copy + Owned>(items: [T]) -> List<Run<T>> {
  var runs = List<Run<T>>()
  for item in items {
    if runs.last() is some(last) and last.item == item {
      runs[runs.size - 1].times += 1
    } else {
      runs.push(Run { item, times: 1 })
    }
  }

  runs
}

expect runs_of([7, 7, 8, 7]).map(run => (run.item, run.times)) == [(7, 2), (8, 1), (7, 1)]
expect runs_of(List<Int>()).is_empty()
