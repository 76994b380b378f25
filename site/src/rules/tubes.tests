test "a tube sounds the note that it was cut for, in any metal" {
  metal = each(Metal.all)
  pitches = [67, 69, 72, 81, 91].map(note => Tube { note }.fundamental(metal).hertz.to_fixed(2))
  expect pitches == ["392.00", "440.00", "523.25", "880.00", "1567.98"]
}

test "half the length is two octaves higher" {
  expect (pitch(250.0, :brass) / pitch(500.0, :brass)).to_fixed(6) == "4.000000"
}

// By hand: the root of 22.373 × 8.325 × 5,050,000 / (2π × 440) is 583.3, and 22.4% of that is
// 130.7.
test "an aluminum A4 is 583 mm long, and is drilled 131 mm from its top" {
  expect Tube { note: 69 }.length(:aluminum).to_fixed(1) == "583.3"
  expect Tube { note: 69 }.hole(:aluminum).to_fixed(1) == "130.7"
}

test "the overtones are at a free beam's published ratios" {
  ratios = Tube { note: 69 }.partials(:steel).map(partial => (partial.hertz / 440.0).to_fixed(2))
  expect ratios == ["1.00", "2.76", "5.40", "8.93"]
}

fn ring(hanging_point: HangingPoint, metal: Metal) -> F64 {
  Tube { note: 72, hanging_point }.fundamental(metal).seconds
}

test "a tube rings for less time with every step away from the sweet spot" {
  metal = each(Metal.all)
  expect ring(sweet_spot, metal).to_fixed(2) == metal.sustain.to_fixed(2)
  for point in 20..sweet_spot { expect ring(point, metal) < ring(point + 1, metal) }
  for point in sweet_spot..500 { expect ring(point, metal) > ring(point + 1, metal) }
}

test "hung from its middle, a tube's first overtone outlasts its note" {
  partials = Tube { note: 72, hanging_point: 500 }.partials(:aluminum)
  expect partials[1].seconds > 4.0 * partials[0].seconds
}
