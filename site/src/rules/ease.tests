test "an even ease covers equal distances in equal times" {
  for tenth in 0..=10 {
    time = F64(tenth) / 10.0
    expect (Preset.even.ease.progress(time) - time).abs() < 1e-6
  }
}

test "the presets are slow where their names say" {
  expect Preset.slow_out.ease.progress(0.1) < 0.05 and Preset.slow_out.ease.progress(0.9) < 0.9
  expect Preset.slow_in.ease.progress(0.1) > 0.1 and Preset.slow_in.ease.progress(0.9) > 0.95
  expect Preset.slow_both.ease.progress(0.1) < 0.05 and Preset.slow_both.ease.progress(0.9) > 0.95
}

test "a quarter of the way through, CSS's ease has gone as far as browsers say" {
  expect (shaped(25, 10, 25, 100).progress(0.25) - 0.4085).abs() < 0.0001
}

test "no ease goes backward or overshoots" (ease: Ease) {
  var before = 0.0
  for part in 1..40 {
    now = ease.progress(F64(part) / 40.0)
    expect before <= now <= 1.0
    before = now
  }
}

test "the halves of an ease, set end to end, go as the whole did" (ease: Ease, cut: u8) {
  time = (F64(cut) + 1.0) / 257.0
  (early, late) = ease.split(time)
  reached = ease.progress(time)
  for share in [0.1, 0.5, 0.9] {
    expect (early.progress(share) * reached - ease.progress(share * time)).abs() < 1e-4
    after = ease.progress(time + share * (1.0 - time))
    expect (reached + late.progress(share) * (1.0 - reached) - after).abs() < 1e-4
  }
}

// The graph is cut at (50, 12.5). The handles of its halves are then at (20, 0) and (35, 0), and at
// (65, 25) and (80, 50).
test "a half's handles are its own, and not those of the whole" {
  (early, late) = shaped(40, 0, 60, 0).split(0.5)
  expect early.as_shown() == shaped(40, 0, 70, 0) and late.as_shown() == shaped(30, 14, 60, 43)
}

test "an ease that was saved with only its handles goes by those" {
  saved = `{"leaving":{"time":30,"distance":40},"arriving":{"time":60,"distance":92}}`
  expect json.try_decode<Ease>(saved) == Preset.slow_in.ease
}
