// What notation means when it's written out in full, as `show` writes it. `parse` takes more than
// this, such as N for P. Each function here gives what a text starts with, and the text after that.
part of notation

spec fn meaning(text: [u8]) -> [Snip]? {
  (runs, rest) = try runs_at(text)
  runs + try groups_at(rest)
}

spec fn unspaced(text: [u8]) -> [u8] { text[text.skip(0, separators)..] }

spec fn ends_runs(text: [u8]) -> Bool { text.size == 0 or text[0] is '(' | ')' }

spec fn number_at(text: [u8]) -> (Int, [u8])? {
  end = text.skip(0, digits)
  if end == 0 { return none }
  number = try parsed_int(text[..end])
  if 1 <= number <= most_snips { (number, text[end..]) } else { none }
}

spec fn snip_for(letter: u8) -> Snip {
  if letter == 'P' { :point } else if letter == 'B' { :bar } else { :sideways }
}

// Runs such as "1P2B 3P", up to a bracket or the end.
spec fn runs_at(text: [u8]) -> ([Snip], [u8])? {
  decreases text.size
  claim if result is some((_, after)) { after.size <= text.size and ends_runs(after) }

  start = unspaced(text)
  if ends_runs(start) { return ([], start) }
  (times, lettered) = try number_at(start)
  if lettered.size == 0 or lettered[0] is not 'P' | 'B' | 'T' { return none }
  (more, rest) = try runs_at(lettered[1..])
  (repeated([snip_for(lettered[0])], times) + more, rest)
}

spec fn group_end_at(text: [u8]) -> (Int, [u8])? {
  if text.size < 2 or text[0] != ')' or text[1] != 'X' { return none }
  (times, rest) = try number_at(text[2..])
  if rest.size == 0 or rest[0] == ' ' { (times, rest) } else { none }
}

// Groups such as "(1P1B)X3", each with the runs that follow it, up to the end.
spec fn groups_at(text: [u8]) -> [Snip]? {
  decreases text.size

  if text.size == 0 { return [] }
  if text[0] != '(' { return none }
  (group, closing) = try runs_at(text[1..])
  if group.size == 0 { return none }
  (times, following) = try group_end_at(closing)
  (runs, rest) = try runs_at(following)
  repeated(group, times) + runs + try groups_at(rest)
}

proof fn repeats_add_up(group: [Snip], times: Int) {
  require times >= 0
  claim sideways_among(repeated(group, times)) == sideways_among(group) * times

  if times > 0 { repeats_add_up(group, times - 1) }
}

// If a cut is within the limits, so is each part of it that's read on the way.
proof fn group_is_short_enough(before: [Snip], opened: [u8]) {
  claim if groups_at("(" + opened) is some(after) and is_short_enough(before + after) {
    runs_at(opened) is some((inside, closing))
      and group_end_at(closing) is some((times, following))
      and runs_at(following) is some((runs, rest))
      and groups_at(rest) is some(more)
      and repeated(inside, times) + runs + more == after
      and is_short_enough(inside)
      and is_short_enough(runs)
      and is_short_enough(before + repeated(inside, times))
      and is_short_enough(before + repeated(inside, times) + runs)
  }
}
