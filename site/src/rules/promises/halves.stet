// How a count is written.
part of halves

// The whole meshes in digits, and then a sign for the odd half.
pub spec fn written(halves: Int) -> [u8] {
  signed_decimal(halves / 2) + if halves % 2 == 1 { "½" } else { "" }
}
