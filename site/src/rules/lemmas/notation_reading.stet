// Why a cut that's within the limits is never refused partway through.
part of notation

proof fn repeats_add_up(group: [Snip], times: Int) {
  require times >= 0
  claim sideways_among(repeated(group, times)) == sideways_among(group) * times

  if times > 0 { repeats_add_up(group, times - 1) }
}

// If a cut is within the limits, so is each part of it that's read on the way.
proof fn group_is_short_enough(before: [Snip], opened: [u8]) {
  claim if groups_at("(" + opened) is some(after) and is_short_enough(before + after) {
    runs_at(opened) is some((inside, closing))
      and group_end_at(closing) is some((times, following))
      and runs_at(following) is some((runs, rest))
      and groups_at(rest) is some(more)
      and repeated(inside, times) + runs + more == after
      and is_short_enough(inside)
      and is_short_enough(runs)
      and is_short_enough(before + repeated(inside, times))
      and is_short_enough(before + repeated(inside, times) + runs)
  }
}
