// A seam in words that can be called out, such as "2 single, 1 double, 2 single", six times over.
import ./runs { Run, runs_of }
import ./seam { Seam }

pub type Stitch = single | double

// A run of one stitch, and the run of the other that follows it, if there is one.
pub data Phrase { runs: List<Run<Stitch>> }

pub data Pattern { phrases: List<Run<Phrase>>, repeats: Int }

pub fn Pattern.new(seam: Seam) -> Pattern {
  repeats = greatest_common_divisor(seam.longer, seam.shorter)
  one_repeat = seam.joins[..seam.shorter / repeats]
  stitches = one_repeat.map(join => if join.is_double() { Stitch.double } else { Stitch.single })
  phrases = runs_of(stitches).chunks(2).map(runs => Phrase { runs })
  Pattern { phrases: runs_of(phrases), repeats }
}

pub fn Phrase.words(self) -> Text { @runs.map(run => "{run.times} {run.item.name}").join(", ") }

fn greatest_common_divisor(a: Int, b: Int) -> Int {
  if b == 0 { a } else { greatest_common_divisor(b, a % b) }
}
