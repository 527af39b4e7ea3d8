expect Stencil.parse("0,0 8,8 -8,8").spans_at(4.0) == [(-4.0, 4.0)]
expect Stencil.parse("0,0 8,8 -8,8").spans_at(9.0) == []

test "an outline inside another is a hole" {
  frame = Stencil.parse("0,0 8,0 8,8 0,8 / 2,2 6,2 6,6 2,6")
  expect frame.spans_at(1.0) == [(0.0, 8.0)]
  expect frame.spans_at(4.0) == [(0.0, 2.0), (6.0, 8.0)]
}

test "a bent edge reaches halfway to the point that bends it" {
  bowl = Stencil.parse("-8,0 ~0,8 8,0")
  expect bowl.spans_at(3.9).size == 1 and bowl.spans_at(4.1).is_empty()
}

test "a circle is as wide as Pythagoras says" {
  (left, right) = Stencil.parse("10,0,5").spans_at(3.0)[0]
  expect (left - 6.0).abs() < 0.05 and (right - 14.0).abs() < 0.05
}
