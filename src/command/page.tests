// Breaking the dance into rows, with --page.
import server/scenarios { read_file_bytes, run_command, write_file }
import ../drawn_clips { crossing, dancer_color, film, sketch, steps }
import ../main {
  expect_page, expect_wrong_value, large_pose, nobody_at, refused, run_dance, saved, saved_sheet,
  sheet_for, unsure_at, with_frames,
}

test "a page is two whole numbers of millimeters, from 10 to 10000" with scenarios {
  expect_wrong_value(
    "--page",
    each(
      "277x9",
      "9x190",
      "10001x190",
      "277x10001",
      "-277x190",
      "277",
      "277x",
      "x190",
      "277x190x1",
      "277.5x190",
      "A4",
      "",
    ),
  )
}

test "a page gets the rows that print largest, with no bar split" with scenarios {
  with_frames(film(steps([10; 6], wide: 4), 30, 1, empty_count: 7), () => {
    six = "-s 30x1 -b 0,1,2,3,4,5"
    expect_page("{six} --page 300x190", "2 rows of 3 beats, 94 mm tall, in 61x54 pixels", 285)
    expect_page(
      "{six} --page 277x190 --bar 2",
      "2 rows of 4 beats, 93 mm tall, in 80x54 pixels",
      289,
    )

    write_file("in", film(steps([10; 12], wide: 4), 30, 1, empty_count: 13))
    twelve = "{six},6,7,8,9,10,11 --page 277x190 --bar 6"
    expect_page(twelve, "2 rows of 6 beats, 63 mm tall, in 118x54 pixels", 426)
  })
}

test "of the rows that print as large, a page gets the fewest" with scenarios {
  with_frames(film(steps([8, 28, 48, 8, 28, 48], wide: 4), 60, 1, empty_count: 1), () => {
    options = "-s 60x1 -b 0,1,2,3,4,5 --page 100x1000"
    expect_page(options, "2 rows of 3 beats, 45 mm tall, in 60x54 pixels", 600)
  })
}

test "a page's rows keep the gap" with scenarios {
  with_frames(film(steps([10; 6], wide: 18), 60, 1, empty_count: 7), () => {
    options = "-s 60x1 -b 0,1,2,3,4,5 --page 277x44 --gap 10"
    expect_page(options, "1 row of 6 beats, 43 mm tall, in 173x27 pixels", 625)
  })
}

test "a page's rows keep the overlap and the order" with scenarios {
  frame = ".".repeat(10) + "#".repeat(40) + ".".repeat(70)
  with_frames(sketch(frame.repeat(2) + ".".repeat(3 * 120)), () => {
    options = "-s 120x1 -b 0,1 --overlap 25 --order right-to-left --page 1000x100"
    expect_page(options, "1 row of 2 beats, 100 mm tall, in 145x27 pixels", 270)
  })
}

test "every row reads the way that the whole dance travels, and starts from that side"
    with scenarios {
  with_frames(film(steps([48, 8, 8, 28, 38], wide: 4), 60, 1, empty_count: 1), () => {
    options = "-s 60x1 -b 0,1,2,3,4 --page 100x100 --bar 3"
    expect_page(options, "2 rows of 3 beats, 34 mm tall, in 79x54 pixels", 790)
    sheet = saved_sheet()
    expect List.filled_by(79, x => sheet.pixel(x, 27)[0]).find_where(red => red < 255) == 19

    // The last pose of a row is exact, and the second row's has been moved left of its first.
    expect sheet.pixel(19 + 9, 27) == dancer_color(4, 38, 0)
  })
}

test "each row is the sheet that its beats alone would make" with scenarios {
  with_frames(film(crossing + crossing), () => {
    options = "--order left-to-right --reach 0s --bar 3"
    rows = [sheet_for("-s 60x30 -b 0,2,4 {options}"), sheet_for("-s 60x30 -b 5,7,9 {options}")]
    summary = "dance: 2 rows of 3 beats, 93 mm tall, in 60x112 pixels\n"
    expect sheet_for("-s 60x30 -b 0,2,4,5,7,9 {options} --page 100x1000", summary).bytes
      == rows[0].bytes + rows[1].bytes
  })
}

test "errors and warnings number the beats through the whole dance" with scenarios {
  with_frames(film(steps([10], wide: 4), 30, 1, empty_count: 4), () => {
    expect run_dance("-s 30x1 -b 0,1 --reach 1s --page 10x1000") == nobody_at(2)

    write_file("in", sketch("#..... #..... #.###. ...... ...... ......"))
    summary = "dance: 3 rows of 1 beat, 12 mm tall, in 21x81 pixels\n"
    expect run_dance("-s 6x1 -b 0,1,2 --page 10x1000")
      == saved(summary + unsure_at(1, 6) + large_pose(3, 4, 6))
    expect run_command("in -s 6x1 -r 1 -b 0 --page 10x1000 -o no/out")
      == refused("\"no/out\": no such file or folder")
  })
}

// So many beats, all on the first frame.
fn quick_beats(count: Int) -> Text { List.filled_by(count, at => "0.{at.zero_pad(6)}").join(",") }

test "the numbers in the page's summary have no commas" with scenarios {
  with_frames(sketch("#.. ... ..."), () => {
    options = "-s 3x1 -b {quick_beats(1000)} --bar 1 --page 10x10000"
    expect_page(options, "1000 rows of 1 beat, 10 mm tall, in 21x27000 pixels", 2700)
  })
}

test "a sheet that's too dense for a PNG is an error, and the old one stays" with scenarios {
  with_frames(sketch("#.. ... ..."), () => {
    write_file("out", "the old sheet")
    options = "-s 3x1 -b {quick_beats(2200)} --bar 2200 --gap 10000 --page 10x10"
    expect run_dance("{options}") == refused(
      "the sheet would need 2199223600 pixels a meter to fit --page, which is too many for a PNG"
    )

    expect read_file_bytes("out") == "the old sheet".bytes
  })
}
