// The positions of the gaps that make a sound, when each closes at this speed.
fn sounding_gaps(gaps: [F64], speed: F64 = 100.0) -> List<Int> {
  var contact = Contact(), found = List<Int>()
  for at, gap in gaps {
    if contact.observe(gap, speed) { found.push(at) }
  }

  found
}

test "a near miss is silent" { expect sounding_gaps([5.0, 0.1, 5.0]).is_empty() }

test "a contact that rests and jitters sounds once" {
  expect sounding_gaps([5.0, 0.0, -0.1, 0.3, -0.2, 2.0, 0.0]) == [1]
}

test "a bounce that gets clear sounds again" {
  expect sounding_gaps([0.0, 2.1, 1.0, 0.0]) == [0, 3]
}

test "a touch that begins too softly to hear stays silent when it's pressed" {
  var contact = Contact()
  expect not contact.observe(0.0, 5.0)
  expect not contact.observe(-0.5, 500.0)
}
