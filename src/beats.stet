// Turns the beats' times into the frames that may stand for each. Frame 0 is at time 0.
import ./clip { FrameCount }
import ./saved_text

const micros_per_second = 1_000_000

type RatePart = Int where 1 <= it <= 1_000_000_000_000

// So many frames in so many seconds. Video rates such as 30000/1001 have no exact decimal.
pub data FrameRate { frames: RatePart, seconds: RatePart }

FrameRate is Shown {
  fn text(self) -> Text { "{@frames}/{@seconds}" }
}

type Millionths = Decimal(6)

pub FrameRate is FromText {
  misfit = "must be a positive number or a fraction, such as 25, 29.97 or 30000/1001"

  fn read(text: Str) -> FrameRate? {
    (frames, seconds) = match text.cut('/') {
      (top, some(bottom)) => (try top.to_int(), try bottom.to_int())
      (number, none) =>
        ((try Millionths.from_float(try number.to_float(), :half_up)).units, 1_000_000)
    }

    FrameRate { frames: try RatePart.of(frames), seconds: try RatePart.of(seconds) }
  }
}

// A time or a length of time, in microseconds.
pub type Micros = Int where 0 <= it

pub data Times { times: List<Micros> }
  where times.size > 0, every at in 1..times.size { times[at - 1] < times[at] }

Times is Shown {
  fn text(self) -> Text {
    @times.map(time => Millionths.units(time).text().without_trailing_zeros()).join(",")
  }
}

pub Times is FromText {
  misfit = "must be times in seconds, each later than the one before, such as 0.5,1,1.5, "
    + "with a time before every comma"

  fn read(text: Str) -> Times? {
    list = saved_text.without_mark(text)
    cells = list.split(',').list()
    if cells[..cells.size - 1].any(cell => cell.is_blank()) { return none }

    var times = List<Micros>()
    for word in list.replace(",", " ").words() {
      seconds = try Duration.from_float_seconds(try word.to_float())
      time = try Micros.of(seconds.micros())
      if times.last() is some(previous) and time <= previous { return none }
      times.push(time)
    }

    if times.is_empty() { none } else { Times { times } }
  }
}

// Returns none if the clip has ended by then. Of two frames that are as near, it takes the later.
pub fn nearest_frame(time: Micros, rate: FrameRate, frame_count: FrameCount) -> Size? {
  // A time is refused only if it's past the end of the last frame.
  claim (result is none) == (time * rate.frames > frame_count * rate.seconds * 1_000_000)

  // The frame is in the clip, and no other frame is nearer.
  claim if result is some(frame) {
    frame < frame_count and every other in 0..frame_count {
      time_apart(frame, time, rate) <= time_apart(other, time, rate)
    }
  }

  claim if result is some(frame) { frame == frame_at(time, rate, frame_count) }

  // These are in units that make both a time and a frame's length whole numbers.
  moment = i128(time) * rate.frames
  frame_length = i128(rate.seconds) * micros_per_second
  if moment > frame_length * frame_count { return none }
  Int(min((2 * moment + frame_length) / (2 * frame_length), frame_count - 1))
}

// The clip's nearest frame to a time, or the later of two that are as near.
pub spec fn frame_at(time: Micros, rate: FrameRate, frame_count: FrameCount) -> Int {
  length = rate.seconds * 1_000_000
  min((2 * time * rate.frames + length) / (2 * length), frame_count - 1)
}

// The time between a frame and a moment, in microseconds, multiplied by `rate.frames`.
spec fn time_apart(frame: Int, time: Int, rate: FrameRate) -> Int {
  (frame * rate.seconds * 1_000_000 - time * rate.frames).abs()
}

// Returns how many whole frames fit in `length`, up to the clip's own number.
pub fn frames_within(length: Micros, rate: FrameRate, frame_count: FrameCount) -> Size {
  claim result * rate.seconds * 1_000_000 <= length * rate.frames

  Int(min(i128(length) * rate.frames / (i128(rate.seconds) * micros_per_second), frame_count))
}

// The frames from `first` to `last`, inclusive, that may stand for a beat.
pub data Window { first: Size, nearest: Size, last: Size } where first <= nearest <= last

// Whether a frame is no nearer to a neighbor's nearest frame than to that of beat `at`. One that's
// halfway belongs to the earlier beat.
pub spec fn is_own_side(nearest: [Int], at: Int, frame: Int) -> Bool {
  own = nearest.get(at) else return false
  (at == 0 or frame >= own or own - frame < frame - nearest[at - 1])
    and (at == nearest.size - 1 or frame <= own or frame - own <= nearest[at + 1] - frame)
}

// Gives each beat the frames within `reach` of its nearest one, as far as halfway to its
// neighbors'. So any choice of a frame from each window is in order.
pub fn windows(nearest: [Size], reach: Size, frame_count: FrameCount) -> List<Window> {
  require every frame in nearest { frame < frame_count }
  require every at in 1..nearest.size { nearest[at - 1] <= nearest[at] }

  // Each beat has one window, which is inside the clip and within reach of its nearest frame.
  claim result.size == nearest.size
  claim every at, window in result {
    window.nearest == nearest[at]
      and nearest[at] - reach <= window.first
      and window.last <= min(nearest[at] + reach, frame_count - 1)
  }

  // No window goes more than halfway to a neighbor's nearest frame.
  claim every at, window in result {
    is_own_side(nearest, at, window.first) and is_own_side(nearest, at, window.last)
  }

  // A later beat never gets an earlier frame, nor the same one unless it's the nearest to both.
  claim every at in 1..result.size {
    if nearest[at - 1] == nearest[at] {
      result[at - 1].last <= result[at].first
    } else {
      result[at - 1].last < result[at].first
    }
  }

  List.filled_by(nearest.size, at => {
    frame = nearest[at]
    room_before = if at > 0 { (frame - nearest[at - 1] - 1) / 2 } else { frame }
    room_after = if at + 1 < nearest.size {
      (nearest[at + 1] - frame) / 2
    } else {
      frame_count - 1 - frame
    }

    Window {
      first: frame - min(reach, room_before),
      nearest: frame,
      last: frame + min(reach, room_after),
    }
  })
}
