// Every width and depth is a whole number of half meshes, so nothing is ever rounded.

part promises/halves

// The largest count that can be typed. It keeps the drawing quick, and catches a slipped finger.
pub const most_meshes = 1000

pub const one_mesh = 2

// A width or a depth, in half meshes.
pub type Count = Int where one_mesh <= it <= most_meshes * one_mesh

pub table CountError | advice: Str {
  blank              | "Type a number of meshes."
  unreadable         | "Count in whole or half meshes, such as 24, 24.5 or 24½."
  too_few            | "It takes at least 1 mesh."
  too_many           | "This page counts up to {most_meshes} meshes."
}

const half_endings: List<Text> = ["½", ".5", ".50", " 1/2"]

// Reads a number of meshes, such as "24", "24.5", "24½" or "24 1/2".
pub fn parse(typed: Str) -> Count fails CountError {
  claim every count: Count {
    if typed == written(count) { succeeds and result == count }
  }

  if typed.is_blank() { fail CountError.blank }

  (digits, half) = split_half(typed.trim())
  if not digits.bytes.all(byte => byte.is_digit()) { fail CountError.unreadable }
  if digits.is_empty() { fail CountError.too_few }

  meshes = digits.parse_digits(10) else fail CountError.too_many
  if meshes < 1 { fail CountError.too_few }
  if meshes > most_meshes { fail CountError.too_many }
  Count.of(meshes * one_mesh + half) else fail CountError.too_many
}

// Returns the text of the whole meshes, and the number of halves that follow it.
fn split_half(text: Str) -> (Str, Int) {
  claim every count: Count {
    if text == written(count) {
      result.0 == signed_decimal(count / 2) and result.1 == count % 2
    }
  }

  for ending in half_endings {
    if text.strip_suffix(ending) is some(whole) { return (whole.trim(), 1) }
  }

  (text.strip_suffix(".0") else text, 0)
}

// Writes a number of half meshes as meshes, so 49 is "24½".
pub fn show(halves: Int) -> Text {
  require halves >= 0
  claim if halves != 1 { result == written(halves) }
  claim if one_mesh <= halves <= most_meshes * one_mesh { parse(result) == halves }

  if halves == 1 { return "½" }
  if halves % 2 == 0 { "{halves / 2}" } else { "{halves / 2}½" }
}

pub fn with_unit(halves: Int) -> Text {
  if 0 < halves <= one_mesh { "{show(halves)} mesh" } else { "{show(halves)} meshes" }
}
