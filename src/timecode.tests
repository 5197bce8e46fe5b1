fn frame_at(text: Str, rate: FrameRate) -> i128? { (try parse(text)).nearest_frame(rate) }

test "hours and minutes are optional" {
  expect frame_at(each("3690.5", "61:30.50", "1:01:30.500"), 48_000) == 177_144_000
}

test "a time between frames goes to the nearer" {
  expect frame_at("0.0014", 1000) == 1 and frame_at("0.0015", 1000) == 2
}

test "what isn't a time is refused" {
  for text in [
    "", ":", "1:", "1.", ".5", "-1", "+1", "1:60", "1:2:3:4", "1.2.3", "1s", " 1", "4294967296",
    "0.12345678901",
  ] {
    expect parse(text) is none
  }
}

test "a time has only the decimals that it needs" {
  expect format(177_144_000, 48_000) == "1:01:30.500"
  expect format(47_999, 48_000) == "0:00:00.99998"
}

test "a printed time names the same frame" (frame: u32, any_rate: FrameRate) {
  for rate in [any_rate, 44_100, 192_000] { expect frame_at(format(frame, rate), rate) == frame }
}
