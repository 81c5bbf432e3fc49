// What's printed beneath the poses: --counts and --bar.
import server/scenarios { write_file }
import ../drawn_clips { crossing, film, film_height, film_width, on_the_spot }
import ../lettering
import ../main { expect_wrong_value, sheet_for, with_frames }
import ../png_reader { Picture }

// Expects bare paper below the brackets, apart from these counts, centered on these columns.
fn expect_counts(sheet: Picture, counts: [(Str, Int)]) {
  expect sheet.height == film_height + 26
  var paper = List.filled(3 * sheet.width * 21, u8(255))
  for (count, center) in counts {
    label = lettering.draw(count, 16)
    for at, ink in label.ink {
      (x, y) = (center - label.width / 2 + at % label.width, at / label.width)
      for channel in 0..3 { paper[3 * (y * sheet.width + x) + channel] = 255 - ink }
    }
  }

  expect sheet.bytes[3 * sheet.width * (film_height + 5)..] == paper
}

test "each count is beneath its pose, whichever way the dancers travel" with scenarios {
  with_frames(film(crossing), () => {
    expect_counts(sheet_for("-s 60x30 -b 0,2,4"), [("1", 6), ("2", 30), ("3", 54)])
    write_file("in", film(crossing.reversed()))
    expect_counts(sheet_for("-s 60x30 -b 0,2,4 -c 5,&,6"), [("5", 54), ("&", 30), ("6", 6)])
  })
}

test "counts that are wider than their poses don't collide, and aren't cut off" with scenarios {
  with_frames(film(crossing), () => {
    // Each label is 22 wide. The first starts 5 left of the frame, and the margin is 5 more.
    expect_counts(sheet_for("-s 60x30 -b 0,1,2 -c 10,11,12"), [("10", 16), ("11", 46), ("12", 76)])
  })
}

test "a bracket shows which dancers a count belongs to" with scenarios {
  with_frames(film(on_the_spot), () => {
    sheet = sheet_for("-s 60x30 -b 0,1 --overlap 0")
    lines = List.filled_by(5, y => {
      List
        .filled_by(film_width, x => if sheet.pixel(x, film_height + y)[0] < 255 {
          "#"
        } else {
          "."
        })
        .join("")
    })

    expect lines.join("\n") == """
      ............................................................
      ....................#.............#..........#.............#
      ....................###############..........###############
      ............................................................
      ............................................................
      """
  })
}

test "the counts start again in each bar, unless they're given" with scenarios {
  with_frames(film(crossing), () => {
    expect_counts(sheet_for("-s 60x30 -b 0,2,4 --bar 2"), [("1", 6), ("2", 30), ("1", 54)])
    expect_counts(sheet_for("-s 60x30 -b 0,2,4 --bar 1"), [("1", 6), ("1", 30), ("1", 54)])
    expect_counts(sheet_for("-s 60x30 -b 0,2,4 --bar 2 -c 5,&,6"), [("5", 6), ("&", 30), ("6", 54)])
    expect sheet_for("-s 60x30 -b 0,2,4 --bar {Int.max_value()}") == sheet_for("-s 60x30 -b 0,2,4")
  })
}

test "a bar is a whole number of beats, from 1" with scenarios {
  expect_wrong_value("--bar", each("0", "-1", "1.5", "four", ""))
}
