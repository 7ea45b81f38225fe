// Cuts as they're written in a net yard: "1P2B", "AB", "1T2B" or "(1P1B)×3 1P2B".
import ./cut { Cut, Snip, has_sideways_with_bars_only, most_snips, number_of }
import ./runs { Run, repeated, runs_of, spread }
import ./sideways

part promises/notation
part lemmas/notation_reading
part lemmas/notation_writing

pub table NotationError | advice: Str {
  blank                 | "Type a cut, such as 1P2B."
  unknown_letter        | "Use P for a point and B for a bar, as in 1P2B."
  missing_letter        | "A number needs P or B after it, as in 1P2B."
  zero                  | "Leave out anything that's cut 0 times."
  brackets              | "Write a repeat inside a cut like this: (1P1B)x3 1P2B."
  too_long              | "One repeat can have up to {most_snips} points and bars."
  too_many_sideways     | sideways.limit_advice
  sideways_without_bars | "A sideways cut goes with bars only, as in 1T2B."
}

// Capitals, and spaces at the ends, make no difference.
pub fn parse(typed: Str) -> Cut fails NotationError {
  spec tidied = typed.trim().upper_ascii().replace("×", "X")
  claim if tidied == "AP" { succeeds and result.snips == [:point] }
  claim if tidied == "AB" { succeeds and result.snips == [:bar] }
  claim if meaning(tidied) is some(meant) and is_cut(meant) { succeeds and result.snips == meant }

  parse_tidied(typed.trim().upper_ascii().replace("×", "X"))
}

fn parse_tidied(text: Str) -> Cut fails NotationError {
  claim if text == "AP" { succeeds and result.snips == [:point] }
  claim if text == "AB" { succeeds and result.snips == [:bar] }
  claim if meaning(text) is some(meant) and is_cut(meant) { succeeds and result.snips == meant }

  match text {
    "AP" | "AN" => return Cut { snips: [:point] }
    "AB" => return Cut { snips: [:bar] }
    "AT" | "AM" => fail NotationError.sideways_without_bars
    else => {}
  }

  var reader = Reader { rest: text.bytes }
  var snips = reader.read_runs()
  while reader.accept('(') {
    invariant if meaning(text) is some(meant) and is_short_enough(meant) {
      groups_at(reader.rest) is some(more) and snips + more == meant
    }

    proof group_is_short_enough(snips, reader.rest)
    group = reader.read_runs()
    if group.is_empty() { fail NotationError.brackets }
    add_repeated(edit snips, group, reader.read_group_end())
    add_repeated(edit snips, reader.read_runs(), 1)
  }

  if not reader.rest.is_empty() { fail NotationError.brackets }
  if snips.is_empty() { fail NotationError.blank }
  if not has_sideways_with_bars_only(snips) { fail NotationError.sideways_without_bars }
  Cut { snips }
}

fn add_repeated(edit snips: List<Snip>, group: [Snip], times: Int) {
  require times >= 0
  claim succeeds == is_short_enough(old snips + repeated(group, times))
  claim if succeeds { snips == old snips + repeated(group, times) }

  proof repeats_add_up(group, times)
  across = number_of(:sideways, snips) + number_of(:sideways, group) * times
  if across > most_snips { fail NotationError.too_many_sideways }
  if snips.size + group.size * times - across > most_snips { fail NotationError.too_long }
  for _ in 0..times { snips.extend(group) }
}

const separators = ascii_set(" \t,+")
const digits = ascii_set("0123456789")

type Reader { rest: [u8] }

fn Reader.skip_separators(edit self) { @rest = @rest[@rest.skip(0, separators)..] }

fn Reader.accept(edit self, wanted: u8) -> Bool {
  @skip_separators()
  if @rest.first() != wanted { return false }
  @rest = @rest[1..]
  true
}

fn Reader.read_number(edit self) -> Int? {
  spec start = unspaced(old @rest)
  claim if number_at(start) is some((meant, after)) {
    succeeds and result == some(meant) and @rest == after
  }

  claim if ends_runs(start) { succeeds and result is none and @rest == start }

  @skip_separators()
  end = @rest.skip(0, digits)
  if end == 0 { return none }

  number = @rest[..end].utf8_lossy().to_int()
  @rest = @rest[end..]
  if number == 0 { fail NotationError.zero }
  if number is some(times) and 1 <= times <= most_snips { return times }
  fail if @read_letter() == :sideways {
    NotationError.too_many_sideways
  } else {
    NotationError.too_long
  }
}

// Net plans that follow ISO 1532 write N for a point, and others write M for a sideways cut.
fn Reader.read_letter(edit self) -> Snip? {
  if @accept('P') or @accept('N') { return :point }
  if @accept('B') { return :bar }
  if @accept('T') or @accept('M') { return :sideways }
  none
}

// Reads runs such as "1P 2B", up to a bracket or the end.
fn Reader.read_runs(edit self) -> List<Snip> {
  spec whole = runs_at(old @rest)
  claim if succeeds { is_short_enough(result) }
  claim if whole is some((meant, after)) and is_short_enough(meant) {
    succeeds and result == meant and @rest == after
  }

  var snips = List<Snip>()
  loop {
    invariant is_short_enough(snips)
    invariant if whole is some((meant, after)) and is_short_enough(meant) {
      runs_at(@rest) is some((more, end)) and snips + more == meant and end == after
    }

    times = @read_number()
    snip = @read_letter() else {
      if @rest.first() is some(next) and next is not '(' | ')' { fail NotationError.unknown_letter }
      if times is not none { fail NotationError.missing_letter }
      return snips
    }

    add_repeated(edit snips, [snip], times else 1)
  }
}

// Reads the ")x3" after a group, and returns its number.
fn Reader.read_group_end(edit self) -> Int {
  claim if group_end_at(old @rest) is some((meant, after)) {
    succeeds and result == meant and @rest == after
  }

  if not (@accept(')') and (@accept('X') or @accept('*'))) { fail NotationError.brackets }
  times = @read_number() else fail NotationError.brackets

  // With no space, "x31P" could mean three repeats or thirty-one.
  if @rest.first() is some('P' | 'N' | 'B' | 'T' | 'M') { fail NotationError.brackets }
  times
}

pub fn show(cut: Cut) -> Text {
  claim parse(result).snips == as_written(cut)

  if cut.count(:bar) == 0 { return "AP" }
  if cut.count(:bar) == cut.snips.size { return "AB" }

  runs = runs_of(cut.snips)
  counts = runs.map(run => "{run.times}{run.item.letter}")
  prove every run in runs { run.times <= most_snips } by { run_is_counted(runs, run) }
  proof counts_spell_runs(runs, counts)

  pairs = in_pairs(counts)
  proof pairs_spell_counts(counts, pairs)

  groups = runs_of(pairs)
  words = groups.map(run => if run.times == 1 { run.item } else { "({run.item})×{run.times}" })
  proof words_mean_groups(groups, words)

  text = words.join(" ")
  prove is_cut(cut.snips)
  prove text.trim().upper_ascii() == text
  text
}

fn in_pairs(counts: [Text]) -> List<Text> {
  claim are_pairs_of(result, counts)

  counts.chunks(2).map(pair => pair.join(""))
}
