// Why what `show` writes means the cut that it was given. There's a lemma for each of its stages.
part of notation

// Text such as "1P2B", which has only runs, and no spaces.
spec fn is_plain(text: [u8]) -> Bool {
  runs_at(text) is some((snips, rest))
    and snips.size > 0
    and rest.size == 0
    and every byte in text { byte is '0'..='9' | 'P' | 'B' | 'T' }
}

spec fn spelled(text: [u8]) -> [Snip] {
  if runs_at(text) is some((snips, _)) { snips } else { [] }
}

spec fn all_spelled(texts: [Text]) -> [Snip] { texts.flat_map(text => spelled(text)) }

// A run is all T's or has none, so it's within one of the two limits on a cut.
proof fn run_is_counted(runs: [Run<Snip>], run: Run<Snip>) {
  require runs.has(run)

  spec across = sideways_among(spread(runs))
  claim run.times <= if run.item == :sideways { across } else { spread(runs).size - across }

  if runs[0] != run { run_is_counted(runs[1..], run) }
  prove spread(runs) == repeated([runs[0].item], runs[0].times) + spread(runs[1..])
  repeats_add_up([run.item], max(run.times, 0))
}

proof fn counts_spell_runs(runs: [Run<Snip>], counts: [Text]) {
  require counts.size == runs.size
  require every at, run in runs {
    1 <= run.times <= most_snips and counts[at] == signed_decimal(run.times) + run.item.letter
  }

  claim every count in counts { is_plain(count) }
  claim all_spelled(counts) == spread(runs)

  if runs.size > 0 {
    count_reads_back(runs[0].times, runs[0].item)
    counts_spell_runs(runs[1..], counts[1..])
  }
}

proof fn count_reads_back(times: Int, snip: Snip) {
  require 1 <= times <= most_snips

  spec text = signed_decimal(times) + snip.letter
  claim is_plain(text) and spelled(text) == repeated([snip], times)

  number_reads_back(times, snip.letter)
}

proof fn number_reads_back(number: Int, rest: [u8]) {
  require 1 <= number <= most_snips, rest.size == 0 or rest[0] is not '0'..='9'
  claim number_at(signed_decimal(number) + rest) == some((number, rest))
}

spec fn are_pairs_of(pairs: [Text], counts: [Text]) -> Bool {
  pairs.size == (counts.size + 1) / 2 and every at, pair in pairs {
    pair == counts[2 * at] + if 2 * at + 1 < counts.size { counts[2 * at + 1] } else { "" }
  }
}

proof fn pairs_spell_counts(counts: [Text], pairs: [Text]) {
  require are_pairs_of(pairs, counts), every count in counts { is_plain(count) }
  claim every pair in pairs { is_plain(pair) }
  claim all_spelled(pairs) == all_spelled(counts)

  if counts.size >= 2 {
    runs_read_on(counts[0], counts[1])
    pairs_spell_counts(counts[2..], pairs[1..])
    first_is_spelled_first(counts)
  }
}

proof fn first_is_spelled_first(texts: [Text]) {
  require texts.size > 0
  claim all_spelled(texts) == spelled(texts[0]) + all_spelled(texts[1..])
}

proof fn first_is_spread_first(groups: [Run<Text>]) {
  require groups.size > 0
  claim all_spelled(spread(groups))
    == repeated(spelled(groups[0].item), groups[0].times) + all_spelled(spread(groups[1..]))

  prove spread(groups) == repeated([groups[0].item], groups[0].times) + spread(groups[1..])

  repeats_are_spelled(groups[0].item, groups[0].times)
}

// Runs are read the same whatever comes after them.
proof fn runs_read_on(text: [u8], next: [u8]) {
  decreases text.size
  require runs_at(text) is some((_, left_over)) and left_over.size == 0
  require every byte in text { byte is '0'..='9' | 'P' | 'B' | 'T' }
  claim if runs_at(next) is some((more, rest)) {
    runs_at(text + next) == some((spelled(text) + more, rest))
  }

  if text.size > 0 {
    spec end = text.skip(0, digits)
    runs_read_on(text[end..][1..], next)
  }
}

spec fn with_x(text: [u8]) -> [u8] { text.replace("×", "X") }

spec fn word_for(pair: [u8], times: Int, sign: [u8]) -> [u8] {
  if times == 1 { pair } else { "(" + pair + ")" + sign + signed_decimal(times) }
}

// Trimming it and putting it in capitals would change nothing.
spec fn is_tidy(text: [u8]) -> Bool {
  text.size > 0
    and text[0] > ' '
    and text[text.size - 1] > ' '
    and every byte in text { byte is not 'a'..='z' }
}

proof fn words_mean_groups(groups: [Run<Text>], words: [Text]) {
  require words.size == groups.size, groups.size > 0
  require every at, group in groups {
    1 <= group.times <= most_snips
      and is_plain(group.item)
      and words[at] == word_for(group.item, group.times, "×")
  }

  claim meaning(with_x(words.join(" "))) == some(all_spelled(spread(groups)))
  claim is_tidy(words.join(" "))

  spec first = groups[0]
  spec rest: [u8] = if words.size == 1 { [] } else { " " + words[1..].join(" ") }
  if words.size > 1 {
    words_mean_groups(groups[1..], words[1..])
    ascii_is_kept(" ", words[1..].join(" "))
    space_is_skipped(with_x(words[1..].join(" ")))
  }

  sign_is_replaced(first.item, first.times, rest)
  word_reads_on(first.item, first.times, with_x(rest))
  first_is_spread_first(groups)
}

proof fn space_is_skipped(text: [u8]) { claim meaning(" " + text) == meaning(text) }

proof fn word_reads_on(pair: [u8], times: Int, rest: [u8]) {
  require is_plain(pair), 1 <= times <= most_snips, rest.size == 0 or rest[0] == ' '
  claim if meaning(rest) is some(more) {
    meaning(word_for(pair, times, "X") + rest) == some(repeated(spelled(pair), times) + more)
  }

  if times == 1 {
    runs_read_on(pair, rest)
  } else {
    spec closing: [u8] = ")X" + signed_decimal(times) + rest
    spec text = word_for(pair, times, "X") + rest
    prove text[1..] == pair + closing
    prove runs_at(text) == some(([], text)) and runs_at(closing) == some(([], closing))
    runs_read_on(pair, closing)
    number_reads_back(times, rest)
    prove group_end_at(closing) == some((times, rest))
  }
}

proof fn sign_is_replaced(pair: [u8], times: Int, rest: [u8]) {
  require is_plain(pair), times >= 1
  claim with_x(word_for(pair, times, "×") + rest) == word_for(pair, times, "X") + with_x(rest)
  claim is_tidy(word_for(pair, times, "×"))

  ascii_is_kept("(" + pair + ")", "×" + signed_decimal(times) + rest)
  prove with_x("×" + signed_decimal(times) + rest) == "X" + with_x(signed_decimal(times) + rest)
}

proof fn ascii_is_kept(text: [u8], rest: [u8]) {
  require every byte in text { byte < 128 }
  claim with_x(text + rest) == text + with_x(rest)

  if text.size > 0 {
    prove (text + rest)[1..] == text[1..] + rest
    ascii_is_kept(text[1..], rest)
  }
}

proof fn repeats_are_spelled(pair: Text, times: Int) {
  claim all_spelled(repeated([pair], times)) == repeated(spelled(pair), times)

  if times > 0 { repeats_are_spelled(pair, times - 1) }
}
