// The items that a list of runs stands for.
part of runs

pub spec fn repeated<T>(items: [T], times: Int) -> [T] {
  claim result.size == items.size * max(times, 0)

  if times <= 0 { [] } else { repeated(items, times - 1) + items }
}

pub spec fn spread<T>(runs: [Run<T>]) -> [T] {
  runs.flat_map(run => repeated([run.item], run.times))
}
