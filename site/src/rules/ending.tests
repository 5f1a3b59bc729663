import ./handling { Controls }
import ./runway { at_row, pedaling, ridden }

test "a ride that boards is told apart by when it folded" {
  expect ending_of(ridden(at_row(7, 80.0, (9, 9, 9)), pedaling)) == :ideal
  expect ending_of(ridden(at_row(17, 80.0, (9, 9, 9)), pedaling)) == :early
  expect ending_of(ridden(at_row(7, 96.0, (100, 100, 100)), pedaling)) == :unfolded
}

test "a brush with the side of the door is forgiven, and a crash into it isn't" {
  expect ending_of(ridden(at_row(7, 80.0, (9, 9, 9), off_center: 16.0), pedaling)) == :ideal
  expect ending_of(ridden(at_row(7, 80.0, (9, 9, 9), off_center: 40.0), pedaling)) == :bumped
}

test "a bicycle that's left half in the door is stuck, and one on the platform has missed it" {
  expect ending_of(ridden(at_row(7, 70.0, (100, 100, 100)), pedaling)) == :stuck
  expect ending_of(ridden(at_row(7, 70.0, (100, 100, 100)), Controls {})) == :missed
}
