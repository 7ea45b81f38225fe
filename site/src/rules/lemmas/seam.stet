// How many doubles there are in any stretch of a seam.
part of seam

// Every stretch is less than one double away from its share of them.
proof fn doubles_are_fair(seam: Seam, from: Size, length: Size) {
  require length >= 1, from + length <= seam.shorter

  spec doubles = doubles_in(seam.joins[from..from + length])
  claim -seam.shorter
    < doubles * seam.shorter - length * (seam.longer - seam.shorter)
    < seam.shorter

  doubles_take_up_the_slack(seam, from, length)
}

// A stretch has a double for each mesh by which its longer side exceeds its shorter.
proof fn doubles_take_up_the_slack(seam: Seam, from: Size, length: Size) {
  require length >= 1, from + length <= seam.shorter
  claim doubles_in(seam.joins[from..from + length])
    == seam.joins[from + length - 1].to - seam.joins[from].from + 1 - length

  if length > 1 { doubles_take_up_the_slack(seam, from, length - 1) }
}
