fn called_out(longer: seam.Meshes, shorter: seam.Meshes) -> Text {
  pattern = Pattern(Seam(longer, shorter))
  phrases = pattern.phrases.map(run => "{run.item.words()} ×{run.times}")
  "({phrases.join("; ")}) ×{pattern.repeats}"
}

expect called_out(36, 30) == "(2 single, 1 double ×1; 2 single ×1) ×6"

expect called_out(13, 10)
  == "(1 single, 1 double ×1; 2 single, 1 double ×1; 3 single, 1 double ×1; 1 single ×1) ×1"

expect called_out(10, 7) == "(1 single, 1 double ×3; 1 single ×1) ×1"

fn sewn_from(pattern: Pattern) -> List<Bool> {
  phrases = pattern.phrases.flat_map(run => List.filled(run.times, run.item))
  runs = phrases.flat_map(phrase => phrase.runs)
  once = runs.flat_map(run => List.filled(run.times, run.item == :double))
  List.filled(pattern.repeats, once).flat_map(stitches => stitches)
}

test "following the pattern sews exactly the seam's joins" {
  for shorter in 1..=60 {
    for longer in shorter..=2 * shorter {
      planned = Seam(longer, shorter)
      expect sewn_from(Pattern(planned)) == planned.joins.map(join => join.is_double())
    }
  }
}
