// Converts between frames of sound and times such as 90, 1:30 or 0:01:30.250.

pub type FrameRate = Int where 1 <= it <= 0xffff_ffff

// A tick is less than half a frame at any rate, so every frame has a time that names it.
const max_decimals = 10
const ticks_per_second = 10_000_000_000

pub data Time { seconds: u32, ticks: Int } where 0 <= ticks < ticks_per_second

// Reads [[HOURS:]MINUTES:]SECONDS[.FRACTION].
pub fn parse(text: Str) -> Time? {
  (whole, decimals) = text.cut('.')
  var seconds = u32(0)
  for index, field in whole.split(':').list() {
    number = try u32.of(try field.to_u64())
    if index > 2 or (index > 0 and number >= 60) { return none }
    seconds = try u32.of(Int(seconds) * 60 + number)
  }

  digits = decimals else "0"
  if digits.is_empty() or digits.size > max_decimals { return none }
  ticks = try digits.pad_end(max_decimals, '0').to_u64()
  Time { seconds, ticks: Int(ticks) }
}

pub fn Time.nearest_frame(self, rate: FrameRate) -> i128 {
  ticks = i128(@seconds) * ticks_per_second + @ticks
  (ticks * rate + ticks_per_second / 2) / ticks_per_second
}

// Gives milliseconds, or as many more decimals as it takes to name just this frame.
pub fn format(frame: u32, rate: FrameRate) -> Text {
  seconds = Int(frame) / rate
  clock = "{seconds / 3600}:{(seconds / 60 % 60).zero_pad(2)}:{(seconds % 60).zero_pad(2)}"
  for decimals in 3..=max_decimals {
    scale = 10.pow(decimals)
    fraction = Int((i128(Int(frame) % rate) * scale + rate / 2) / rate)
    if fraction == scale { continue }
    time = Time { seconds: u32(seconds), ticks: fraction * (ticks_per_second / scale) }
    if time.nearest_frame(rate) == frame { return "{clock}.{fraction.zero_pad(decimals)}" }
  }

  panic("a tick is less than half a frame")
}
