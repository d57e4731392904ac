import random

// Smooths the middle of the middle row, in a rectangle that reaches a radius beyond it.
fn smooth_middle(levels: [Level], stride: Size, radius: Radius) -> List<Level> {
  page: ProofOnly<Reduced> = proof_only(Reduced { rows: [], source: 1, output: 1 })
  var window = Window.new(stride, radius, page, proof_only(0)), smoother = Smoother.new(stride)
  for y in -radius..=radius {
    window.row(y)[..stride].copy_from(levels.chunk(radius + y, stride))
  }

  smoother.smooth(window, radius, 0, stride - 2 * radius, radius)
  copy smoother.smoothed[..stride - 2 * radius]
}

test "smoothing is a weighted mean of a square of pixels" (radius: Radius, seed: u16) {
  var rng = random.new(seed)
  stride = 2 * radius + 20
  levels = List<Level>.filled_by(stride * (2 * radius + 1), _ => u16(rng.between(0, tone.solid)))
  for x, level in smooth_middle(levels, stride, radius) {
    var sum = 0, total = 0
    for down in -radius..=radius {
      for across in -radius..=radius {
        weight = (radius + 1 - down.abs()) * (radius + 1 - across.abs())
        sum += weight * levels[(radius + down) * stride + radius + x + across]
        total += weight
      }
    }

    expect (Int(level) * total - sum).abs() < total * 6 / 10
  }
}

test "an even gray stays as it is, at every radius" {
  (radius, level) = (each(1..=max_radius), each(0, 1, 2049, tone.solid))
  stride = 2 * radius + 1
  levels = List<Level>.filled(stride * stride, u16(level))
  expect smooth_middle(levels, stride, radius) == [u16(level)]
}
