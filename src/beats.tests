expect FrameRate.read("30000/1001") == FrameRate { frames: 30000, seconds: 1001 }
expect FrameRate.read("29.97") == FrameRate { frames: 29_970_000, seconds: 1_000_000 }
expect FrameRate.read(each("0", "-25", "25/0", "25/", "fast")) is none

type CameraRatePart = Int where 1 <= it <= 240_000

test "a rate is read as a fraction exactly, and as a decimal to the nearest millionth" (
  frames: CameraRatePart,
  seconds: CameraRatePart,
) {
  expect FrameRate.read("{frames}/{seconds}") == FrameRate { frames, seconds }

  rate = FrameRate.read("{F64(frames) / F64(seconds)}") else panic("a positive rate was refused")
  error = (rate.frames * seconds - frames * rate.seconds).abs()
  expect 2_000_000 * error <= seconds * rate.seconds
}

expect Times.read("0,0.5, 1.2500001\n2\n") == Times { times: [0, 500_000, 1_250_000, 2_000_000] }
expect Times.read(each("", "1,1", "2,1", "-1", "1,x", "nan", "inf", "1e300")) is none

table Piece | characters: Str {
  time      | ""
  comma     | ","
  space     | " "
  tab       | "\t"
  line_feed | "\n"
  both      | "\r\n"
}

test "a list is read just if it has a time, and one right before each comma" (pieces: [Piece; 8]) {
  var text: Text = each("", "\u{feff}"), times = List<Micros>()
  for piece in pieces[..each(0..9)] {
    text += piece.characters
    if piece is :time {
      if text.ends_with("5") { text += " " }
      text += "{times.size}.5"
      times.push(times.size * micros_per_second + 500_000)
    }

    if piece is :comma and not text.trim_suffix(",").trim().ends_with("5") {
      expect Times.read(text + each("", "9")) is none
      return
    }
  }

  expect Times.read(text)?.times == if times.is_empty() { none } else { times }
}

const ten_a_second = FrameRate { frames: 10, seconds: 1 }

test nearest_frame {
  0, ten_a_second, 5               => 0
  149_999, ten_a_second, 5         => 1
  150_000, ten_a_second, 5         => 2
  500_000, ten_a_second, 5         => 4
  500_001, ten_a_second, 5         => none
  Int.max_value(), ten_a_second, 5 => none
}

test "an hour at 30000/1001 frames a second doesn't drift" {
  rate = FrameRate { frames: 30000, seconds: 1001 }
  expect nearest_frame(3600 * micros_per_second, rate, 200_000) == 107_892
}

test frames_within {
  99_999, ten_a_second, 5          => 0
  200_000, ten_a_second, 5         => 2
  Int.max_value(), ten_a_second, 5 => 5
}

test "windows stop at the clip's ends, and halfway to the next beat" {
  expect windows([1, 10, 13, 15, 15, 16], 2, 18).map(window => (window.first, window.last))
    == [(0, 3), (8, 11), (12, 14), (15, 15), (15, 15), (16, 17)]
}
