// Cuts for generated tests. This uses none of the page's code, so it can feed the netting's model.

// Few long lists of any three snips make a cut, so tests draw this in place of one.
pub data AnyCut { are_bars: List<Bool>, is_steep: Bool } where 1 <= are_bars.size <= 2000

// Short enough to type into the page, and to repeat within a small panel.
pub type ShortCut = AnyCut where it.are_bars.size <= 8

// A T goes with bars, so a cut with no bar has points, even if it was drawn as steep.
pub fn AnyCut.has_sideways(self) -> Bool { @is_steep and @are_bars.has(true) }

// One repeat, such as "PBB" or "TBB".
pub fn AnyCut.letters(self) -> Text {
  other = if @has_sideways() { "T" } else { "P" }
  @are_bars.map(is_bar => if is_bar { "B" } else { other }).join("")
}
