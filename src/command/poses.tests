// Where the poses go, and how they're painted: --overlap, --gap and --order.
import server/scenarios
import ../drawn_clips {
  Dancer, crossing, dancer_color, film, film_height, film_width, on_the_spot, sketch, stage_color,
}
import ../layout { Percent }
import ../main { expect_dancer, expect_wrong_value, large_pose, sheet_for, with_frames }

test "poses that are apart stay in place, and all but the last are faded" with scenarios {
  with_frames(film(crossing), () => {
    sheet = sheet_for("-s 60x30 -b 0.1,1.9,3.6")
    expect sheet.width == film_width
    expect_dancer(sheet, 0, crossing[0], 0, 112)
    expect_dancer(sheet, 2, crossing[2], 0, 208)
    expect_dancer(sheet, 4, crossing[4], 0, 256)
    expect sheet.pixel(16, 20) == stage_color(16, 20)
  })
}

test "a leap on the spot is shifted sideways, and keeps its height" with scenarios {
  with_frames(film(on_the_spot), () => {
    sheet = sheet_for("-s 60x30 -b 0,1 --overlap 0")
    expect_dancer(sheet, 0, on_the_spot[0], 0, 112)
    expect_dancer(sheet, 1, on_the_spot[1], 20, 256)

    leftward = sheet_for("-s 60x30 -b 0,1 --overlap 0 --order right-to-left")
    expect_dancer(leftward, 1, on_the_spot[1], -20, 256)
  })
}

test "two beats that fall on one frame both appear" with scenarios {
  with_frames(film(on_the_spot), () => {
    sheet = sheet_for("-s 60x30 -b 0,0.1 --overlap 0")
    expect_dancer(sheet, 0, on_the_spot[0], 0, 112)
    expect_dancer(sheet, 0, on_the_spot[0], 20, 256)
  })
}

data AnyDancer { left: u8, top: u8, wide: u8, tall: u8 }

fn AnyDancer.on_stage(self) -> Dancer {
  (left, top) = (Int(@left) % film_width, Int(@top) % film_height)
  Dancer { left, top, wide: 1 + @wide % (film_width - left), tall: 1 + @tall % (film_height - top) }
}

test "wherever the dancers stand, the last pose is whole, exact and at its own height" (
  dancers: [AnyDancer; 3],
  overlap: Percent,
) with scenarios {
  var frames: List<Dancer?> = [none]
  for dancer in dancers { frames.push(dancer.on_stage()) }
  with_frames(film(frames), () => {
    areas = dancers.map(dancer => dancer.on_stage().wide * dancer.on_stage().tall)
    warning = areas.find_where(area => area > 600).map(at => large_pose(at + 1, areas[at], 1800))
    sheet = sheet_for("-s 60x30 -b 1,2,3 --background 0,0.1 --overlap {overlap}", warning else "")

    // A faded pose is never this red, so these are the last pose's pixels.
    var found = List<(Int, Int)>()
    for y in 0..film_height {
      for x in 0..sheet.width {
        if sheet.pixel(x, y)[0] == dancer_color(3, 0, 0)[0] { found.push((x, y)) }
      }
    }

    last = dancers[2].on_stage()
    expect found.size == last.wide * last.tall
    expect_dancer(sheet, 3, last, found[0].0 - last.left, 256)
  })
}

test "by default, 2% of a pose may be hidden" with scenarios {
  with_frames(sketch("!".repeat(200) + ".".repeat(300)), () => {
    sheet = sheet_for("-s 100x1 -b 0,1", large_pose(1, 100, 100))
    expect sheet.width == 98 + 100 + 5  // That's the shift, the pose and the margin.
  })
}

test "a gap is from 0 to 10000 columns" with scenarios {
  expect_wrong_value("--gap", each("-1", "10001", "1.5", "3px", ""))
}

test "a gap leaves just that many columns clear" with scenarios {
  with_frames(sketch("#".repeat(30) + ".".repeat(60)), () => {
    gap = each(0, 1, 10_000)
    sheet = sheet_for("-s 30x1 -b 0,0.1 --overlap 99 --gap {gap}", large_pose(1, 30, 30))
    expect sheet.width == 30 + gap + 30 + 5  // The margin is 5.
  })
}
