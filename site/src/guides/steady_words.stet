// A line of a guide, which keeps room for the longest that it gets. So whatever is below it stays
// in one spot, however its words wrap from step to step.

// `lines` has the words for every step, and `number` counts them from 1.
pub view SteadyWords(lines: [Text], number: Int) {
  <span class="steady-words">
    <span>{lines[number - 1]}</span>
    <Room lines={lines}/>
  </span>
}

// The styles lay these out unseen, on top of the words.
view Room(lines: [Text]) {
  for shape in Set.of(lines.map(with_zeros)) { <span data-room={shape}></span> }
}

// No digit is wider than a 0, so one shape stands for all the lines that differ only in digits.
fn with_zeros(line: Str) -> Text {
  var shape = ""
  for letter in line.chars {
    shape.push_char(if letter.is_digit() { '0' } else { letter })
  }

  shape
}
