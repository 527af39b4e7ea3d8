pub fn is_twin_of(extra: Kite, original: Kite) -> Bool {
  twin = twin_of(original)
  (extra.shape, extra.dye, extra.size) == (twin.shape, twin.dye, twin.size)
}
