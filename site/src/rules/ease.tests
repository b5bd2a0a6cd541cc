test "an even ease covers equal distances in equal times" {
  for tenth in 0..=10 {
    time = F64(tenth) / 10.0
    expect (Preset.even.ease.progress(time) - time).abs() < 1e-6
  }
}

test "the presets are slow where their names say" {
  expect Preset.slow_out.ease.progress(0.1) < 0.05 and Preset.slow_out.ease.progress(0.9) < 0.9
  expect Preset.slow_in.ease.progress(0.1) > 0.1 and Preset.slow_in.ease.progress(0.9) > 0.95
  expect Preset.slow_both.ease.progress(0.1) < 0.05 and Preset.slow_both.ease.progress(0.9) > 0.95
}

test "a quarter of the way through, CSS's ease has gone as far as browsers say" {
  expect (shaped(25, 10, 25, 100).progress(0.25) - 0.4085).abs() < 0.0001
}

test "no ease goes backward or overshoots" (ease: Ease) {
  var before = 0.0
  for step in 1..40 {
    now = ease.progress(F64(step) / 40.0)
    expect before <= now <= 1.0
    before = now
  }
}
