import random

test "smoothing is a weighted mean of a square of pixels" (radius: Radius, seed: u16) {
  var rng = random.new(seed)
  stride = 2 * radius + 20
  levels = List<Level>.filled_by(stride * (2 * radius + 1), _ => u16(rng.between(0, tone.solid)))
  var out = List<Level>.filled(20, 0), smoother = Smoother.new(stride)
  smoother.smooth(levels, stride, radius * stride + radius, radius, edit out)

  for x, level in out {
    var sum = 0, total = 0
    for down in -radius..=radius {
      for across in -radius..=radius {
        weight = (radius + 1 - down.abs()) * (radius + 1 - across.abs())
        sum += weight * levels[(radius + down) * stride + radius + x + across]
        total += weight
      }
    }

    expect (Int(level) * total - sum).abs() < total * 6 / 10
  }
}

test "an even gray stays as it is, at every radius" {
  (radius, level) = (each(1..=max_radius), each(0, 1, 2049, tone.solid))
  stride = 2 * radius + 1
  levels = List<Level>.filled(stride * stride, u16(level))
  var out: List<Level> = [7], smoother = Smoother.new(stride)
  smoother.smooth(levels, stride, levels.size / 2, radius, edit out)
  expect out[0] == level
}
