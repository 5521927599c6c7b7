import ./plain { premultiply }

test "mixing words is the same as mixing each channel, rounded" (a: u32, b: u32, weight: Weight) {
  for k, channel in mix(a, b, weight).le_bytes() {
    (from, to) = (Int(a.le_bytes()[k]), Int(b.le_bytes()[k]))
    expect channel == (from * (256 - Int(weight)) + to * Int(weight) + 128) / 256
  }
}

test "a clear pixel's color doesn't show in a mix" {
  red = premultiply(rgba(255, 0, 0, 255))
  clear_green = premultiply(rgba(0, 255, 0, 0))
  expect unpremultiply(mix(red, clear_green, 128)) == rgba(255, 0, 0, 128)
}

test "any mix of premultiplied pixels can be turned back" (a: u32, b: u32, weight: Weight) {
  mixed = mix(premultiply(a), premultiply(b), weight)
  expect premultiply(unpremultiply(mixed)) == mixed
}
