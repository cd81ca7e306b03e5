// One tube is 0, 1 and 2, and the other is 3, 4 and 5.
fn two_tubes() -> Plumbing {
  var plumbing = Plumbing()
  inlets: List<Size?> = [none, 0, 1, none, 3, 4]
  for inlet in inlets { plumbing.add_segment(inlet) }
  plumbing
}

test "tubes that join are one section" {
  var plumbing = two_tubes()
  expect plumbing.sections == [0, 0, 0, 3, 3, 3]
  plumbing.join(5, 2)
  expect plumbing.sections == [0, 0, 0, 0, 0, 0]
}

test "a pinch makes a section of all that's beyond it" {
  var plumbing = two_tubes()
  plumbing.pinch(1)
  expect plumbing.sections == [0, 1, 1, 3, 3, 3]
}

test "tubes that joined twice would have a way around a pinch, which is why a garden refuses that" {
  var plumbing = two_tubes()
  plumbing.join(5, 2)
  plumbing.join(3, 0)
  plumbing.pinch(1)
  expect plumbing.sections == [0, 0, 0, 0, 0, 0]
}

test "a tip that's pinched from its own tube stays with the one that it has joined" {
  var plumbing = two_tubes()
  plumbing.join(5, 2)
  plumbing.pinch(1)
  expect plumbing.sections == [0, 1, 1, 1, 1, 1]
}
