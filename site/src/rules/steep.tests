import ./notation
import ./sideways { running_totals }

fn written(total: Size, bars: Count) -> Text { notation.show(cut_with(total, bars)) }

test written {
  0, 40   => "AB"
  1, 40   => "1T40B"
  3, 40   => "(1T13B)×2 1T14B"
  10, 40  => "1T4B"
  16, 40  => "1T2B 1T3B"
  40, 40  => "1T1B"
  60, 40  => "2T1B 1T1B"
  1, 2000 => "1T2000B"
  1000, 2 => "500T1B"
}

test "every T is made, and stretches of the same depth differ by one at most" {
  depth = each(2..=24)
  for total in 0..=60 {
    above = running_totals(cut_with(total, depth), depth)
    expect above[depth] == total
    for length in 1..=depth - 2 {
      in_stretch = List.filled_by(depth - 1 - length, at => above[at + 2 + length] - above[at + 2])
      expect (in_stretch.max() else 0) - (in_stretch.min() else 0) <= 1
    }
  }
}
