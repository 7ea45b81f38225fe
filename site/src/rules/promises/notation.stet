// What a cut is written as, and what that text means.
part of notation

spec fn sideways_among(snips: [Snip]) -> Int { snips.count(snip => snip == :sideways) }

spec fn is_short_enough(snips: [Snip]) -> Bool {
  sideways_among(snips) <= most_snips and snips.size - sideways_among(snips) <= most_snips
}

spec fn is_cut(snips: [Snip]) -> Bool {
  snips.size >= 1
    and is_short_enough(snips)
    and (not snips.has(:sideways) or (snips.has(:bar) and not snips.has(:point)))
}

// A cut of only points or only bars is written as if its repeat had just one.
pub spec fn as_written(cut: Cut) -> [Snip] {
  if cut.count(:bar) == 0 { return [:point] }
  if cut.count(:bar) == cut.snips.size { [:bar] } else { cut.snips }
}

// What notation means when it's written out in full, as `show` writes it. `parse` takes more than
// this, such as N for P. The functions below give what a text starts with, and the text after that.
spec fn meaning(text: [u8]) -> [Snip]? {
  (runs, rest) = try runs_at(text)
  runs + try groups_at(rest)
}

spec fn unspaced(text: [u8]) -> [u8] { text[text.skip(0, separators)..] }

spec fn ends_runs(text: [u8]) -> Bool { text.size == 0 or text[0] is '(' | ')' }

spec fn number_at(text: [u8]) -> (Int, [u8])? {
  end = text.skip(0, digits)
  if end == 0 { return none }
  number = try parsed_int(text[..end])
  if 1 <= number <= most_snips { (number, text[end..]) } else { none }
}

spec fn snip_for(letter: u8) -> Snip {
  if letter == 'P' { :point } else if letter == 'B' { :bar } else { :sideways }
}

// Runs such as "1P2B 3P", up to a bracket or the end.
spec fn runs_at(text: [u8]) -> ([Snip], [u8])? {
  decreases text.size
  claim if result is some((_, after)) { after.size <= text.size and ends_runs(after) }

  start = unspaced(text)
  if ends_runs(start) { return ([], start) }
  (times, lettered) = try number_at(start)
  if lettered.size == 0 or lettered[0] is not 'P' | 'B' | 'T' { return none }
  (more, rest) = try runs_at(lettered[1..])
  (repeated([snip_for(lettered[0])], times) + more, rest)
}

spec fn group_end_at(text: [u8]) -> (Int, [u8])? {
  if text.size < 2 or text[0] != ')' or text[1] != 'X' { return none }
  (times, rest) = try number_at(text[2..])
  if rest.size == 0 or rest[0] == ' ' { (times, rest) } else { none }
}

// Groups such as "(1P1B)X3", each with the runs that follow it, up to the end.
spec fn groups_at(text: [u8]) -> [Snip]? {
  decreases text.size

  if text.size == 0 { return [] }
  if text[0] != '(' { return none }
  (group, closing) = try runs_at(text[1..])
  if group.size == 0 { return none }
  (times, following) = try group_end_at(closing)
  (runs, rest) = try runs_at(following)
  repeated(group, times) + runs + try groups_at(rest)
}
