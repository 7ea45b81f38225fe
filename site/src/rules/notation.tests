fn letters(typed: Str) -> Text { parse(typed).snips.map(snip => snip.letter).join("") }

expect letters(each("1P2B", "1n2b", " 1 P, 2 B ", "PBB", "P2B")) == "PBB"
expect letters(each("AP", "an", "P")) == "P"
expect letters("ab") == "B"
expect letters("2P1B + 1P1B") == "PPBPB"
expect letters(each("1B (1P1B)x2 2P", "1B(PB)×2 2P", "B (1P 1B) * 2, 2P")) == "BPBPBPP"
expect letters("12P").size == 12

expect parse(each("", " , ")) fails NotationError.blank
expect parse(each("1S2B", "1.5P", "-1P", "A", "AB 1P", "പ")) fails NotationError.unknown_letter
expect parse(each("1P2", "3", "3(PB)")) fails NotationError.missing_letter
expect parse(each("0P2B", "(PB)x0")) fails NotationError.zero

expect parse(
  each("(1P", "1P)", "(PB)", "(PB)x", "()x2", "((P)x2)x2", "(PB)x31P")
) fails NotationError.brackets

expect parse(
  each("2001P", "2000P1B", "(50P)x41", "99999999999999999999B")
) fails NotationError.too_long

expect letters(each("1T2B", "1m2b", " 1 T, 2 B ", "TBB", "T + (B)x2")) == "TBB"
expect letters("(1T1B)x2 2b1m") == "TBTBBBT"
expect parse(each("3T", "1P1T", "1T2B 1P2B", "at", "AM")) fails NotationError.sideways_without_bars
expect parse("(TB)x31T") fails NotationError.brackets
expect parse("2001B1T") fails NotationError.too_long

expect parse(
  each("2001T1B", "1B 2001 m", "(50T1B)x41", "99999999999999999999T1B")
) fails NotationError.too_many_sideways

expect show(parse("mbb")) == "1T2B"
expect show(parse("PBB")) == "1P2B"
expect show(parse("3P")) == "AP"
expect show(parse("BB")) == "AB"
expect show(parse("PBPBPBPBBP")) == "(1P1B)×3 1P2B 1P"

test "a cut that's written down and read back cuts the same edge" (cut: Cut, on_knot: Bool) {
  expect parse(show(cut)).steps(2000, on_knot) == cut.steps(2000, on_knot)
}

test "the longest cuts read back too" {
  typed = each("(1P1B)×1000", "1999P1B", "1B1999P", "1B2P (1B1P)×998 1B", "1T2000B", "(1T1B)×2000")
  expect show(parse(typed)) == typed
}

test "whatever is typed is read or refused" (keys: List<u8>) {
  alphabet = "0129PBNTMA()x ,"
  typed = keys.map(key => alphabet[Int(key) % alphabet.size]).utf8_lossy()
  cut = parse(typed) catch _ { return }
  expect cut.count(:point) + cut.count(:bar) <= 2000 and cut.count(:sideways) <= 2000
}
