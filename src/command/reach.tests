// Which frame a beat gets, and how far --reach lets it look.
import server/scenarios
import ../drawn_clips { film, on_the_spot, sketch }
import ../main {
  cut_off_at, expect_dancer, large_pose, nobody_at, refused, run_dance, saved, sheet_for,
  with_frames,
}

test "an empty frame isn't picked for being still" with scenarios {
  with_frames(film(on_the_spot), () => {
    expect_dancer(sheet_for("-s 60x30 -b 2 --reach 1s"), 1, on_the_spot[1], 0, 256)
  })
}

// The beat is on frame 2 of five, which are 8 by 8, and two of the empty stage follow. The error
// for a trim says how high the chosen frame's pose is.
fn expect_pose_at_line(top: Int, drawing: Str) {
  with_frames(sketch(drawing) + sketch(".".repeat(2 * 8 * 8)), () => {
    expect run_dance("-s 8x8 -b 2 --reach 1s --background 5,6 --trim 7") == cut_off_at(1, top)
  })
}

test "a stiller frame is passed over if the dancer has reached an edge" with scenarios {
  expect_pose_at_line(3, """
    ........ ........ ........ ........ ........
    ........ ........ ........ ........ ........
    ........ ........ ..##.... ........ ........
    ........ .....##. ..##.... ........ ........
    ........ .....##. ..##.... ##...... ##......
    ........ .....##. ..##.... ##...... ##......
    ........ .....##. ........ ##...... ##......
    ........ ........ ........ ........ ........
    """)
}

test "a stiller frame is passed over if it has only a lamp" with scenarios {
  expect_pose_at_line(2, """
    ........ ........ ........ ........ ........
    ........ ........ ........ .#...... .#......
    .....##. ........ ....##.. ........ ........
    .....##. .##..... ....##.. ........ ........
    .....##. .##..... ....##.. ........ ........
    .....##. .##..... ....##.. ........ ........
    ........ .##..... ........ ........ ........
    ........ ........ ........ ........ ........
    """)
}

test "a pose may have three quarters of the nearest's pixels, and no fewer" with scenarios {
  expect_pose_at_line(4, """
    ........ ........ ........ ........ ........
    .##..... .##..... ........ ........ ........
    .##..... .##..... ...##... ........ ........
    .#...... .#...... ...##... ........ ........
    ........ ........ ...##... .....##. .....##.
    ........ ........ ...##... .....##. .....##.
    ........ ........ ........ .....##. .....##.
    ........ ........ ........ ........ ........
    """)
}

test "a pose may touch an edge that the nearest's does, but no other" with scenarios {
  expect_pose_at_line(1, """
    ........ ........ ........ ........ ........
    ........ ........ ........ ###..... ###.....
    ........ ........ ........ ###..... ###.....
    ........ ........ ##...... ........ ........
    ........ ........ ##...... ........ ........
    ##...... ##...... ##...... ........ ........
    ##...... ##...... ##...... ........ ........
    ##...... ##...... ........ ........ ........
    """)
}

test "a flash on the beat doesn't make the other frames seem to have lost anyone" with scenarios {
  expect_pose_at_line(4, """
    ........ ........ !!!!!!!! ........ ........
    ........ ........ !!!!!!!! ........ ........
    ........ ........ !!!!!!!! ........ ........
    ........ .##..... !!!!!!!! ........ ........
    ........ .##..... !!!!!!!! .....##. .....##.
    ........ .##..... !!!!!!!! .....##. .....##.
    ........ .##..... !!!!!!!! .....##. .....##.
    ........ ........ !!!!!!!! ........ ........
    """)
}

test "by default, a frame may be 70 ms from its beat" with scenarios {
  with_frames(sketch("!" + ".".repeat(200)), () => {
    expect run_dance("-s 1x1 -b 0.070", fps: "1000") == saved(large_pose(1, 1, 1))
    expect run_dance("-s 1x1 -b 0.071", fps: "1000") == nobody_at(1)
  })
}

fn expect_too_fine(reach: Str) {
  outcome = run_dance("-s 1x1 -b 0 --reach {reach}")
  expect outcome.exit_code == 2 and outcome.stderr.starts_with("dance: --reach ")
  expect outcome.stderr.contains("must be in whole microseconds")
}

test "a reach of one frame, as a calculator prints it, is refused for its last digits"
    with scenarios {
  with_frames(sketch("! . ."), () => expect_too_fine("0.0333333333s"))
}

type Billionths = Int where 0 <= it < 1_000_000_000

test "a reach in any unit is taken if it's whole microseconds, and if not the error says so" (
  whole: u8,
  billionths: Billionths,
) with scenarios {
  (unit, nanos) = each(("ns", 1), ("us", 1000), ("ms", 1_000_000), ("s", 1_000_000_000))
  fraction = billionths - billionths % each(1, 1000, 1_000_000, 1_000_000_000)
  reach = "{whole}.{fraction.zero_pad(9)}{unit}"
  with_frames(sketch("! . ."), () => {
    if (i128(whole) * 1_000_000_000 + fraction) * nanos % 1_000_000_000_000 == 0 {
      expect run_dance("-s 1x1 -b 0 --reach {reach}") == saved(large_pose(1, 1, 1))
    } else {
      expect_too_fine(reach)
    }
  })
}

test "a reach or a beat of thousands of years does no harm, at any rate" with scenarios {
  with_frames(sketch("! . ."), () => {
    (options, fps) = ("-s 1x1 --reach 100000000h", each("1000000000000/1", "1/1000000000"))
    expect run_dance("{options} -b 0", fps) == saved(large_pose(1, 1, 1))
    expect run_dance("{options} -b 0,100000000000", fps)
      == refused("beat 2 comes after the clip's 3 frames")
  })
}
