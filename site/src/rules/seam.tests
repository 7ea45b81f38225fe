// A seam as a digit for each join, which is the number of meshes that it takes.
fn picture(one: Meshes, other: Meshes) -> Text {
  Seam(one, other).joins.map(join => if join.is_double() { "2" } else { "1" }).join("")
}

expect picture(4, 4) == "1111"
expect picture(8, 4) == "2222"
expect picture(1, 2) == "2"
expect picture(6, 5) == "11211"
expect picture(12, 9) == "121121121"
expect picture(9, 12) == "121121121"
expect picture(13, 8) == "21221212"
expect Seam(4, 9) fails TooUnequal { longer: 9, shorter: 4 }

expect [2, 3, 40, 41].map(halves => meshes_to_join(halves)) == [1, 2, 20, 21]

test "every mesh is used once, and the gaps between doubles differ by one at most" {
  for shorter in 1..=40 {
    for longer in shorter..=2 * shorter {
      var used = List<Int>(), doubles = List<Int>()
      for at, join in Seam(longer, shorter).joins {
        for mesh in join.from..=join.to { used.push(mesh) }
        if join.is_double() { doubles.push(at) }
      }

      expect used == List.filled_by(longer, at => at + 1)
      gaps = List.filled_by(max(0, doubles.size - 1), at => doubles[at + 1] - doubles[at])
      expect (gaps.max() else 0) - (gaps.min() else 0) <= 1
    }
  }
}
