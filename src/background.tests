test "each median is the middle of its sorted column" (
  count: SampleCount,
  darkest: u8,
  spread: u8,
  seed: u64,
) {
  stride = lanes + 5
  var rng = random.new(seed)
  samples = List.filled_by(count * stride, _ => darkest +% u8(rng.below(Int(spread) + 1)))
  for column, median in column_medians(samples, stride, count) {
    sorted = List.filled_by(count, row => samples[row * stride + column]).sorted()
    expect median == sorted[(count - 1) / 2]
  }
}

test "a short clip uses every frame" (count: SampleCount) {
  expect sample_frames(count) == List.filled_by(count, frame => frame)
}

test "a long clip's samples are distinct, and reach both of its ends" (extra: u32) {
  count = max_samples + Int(extra)
  frames = sample_frames(count)
  expect frames.is_sorted() and Set.of(frames).size == max_samples
  expect 0 <= frames[0] <= count / 100
  expect count * 99 / 100 - 1 <= frames[max_samples - 1] < count
}

test "the samples don't fall in step with a dance that repeats every 15 frames" {
  frames = sample_frames(15 * max_samples)
  for phase in 0..15 { expect frames.count(frame => frame % 15 == phase) < 20 }
}
