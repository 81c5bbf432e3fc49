// Leaving lines off the top of each row, with --trim.
import server/scenarios { read_file_bytes, write_file }
import ../drawn_clips { crossing, film, film_width, sketch, steps }
import ../main {
  cut_off_at, expect_page, expect_wrong_value, large_pose, nobody_at, run_dance, saved, sheet_for,
  unsure_at, with_frames,
}
import ../png_reader { Picture }

test "a trim is a whole number, from 0 to one less than the frame's height" with scenarios {
  expect_wrong_value("--trim", each("-1", "30", "31", "{Int.max_value()}", "1.5", "10%", ""))
}

// A short dancer takes four steps, with 22 lines of wall above.
fn tall_hall() -> List<u8> {
  film(steps([2, 6, 10, 14], wide: 3, top: 22, tall: 6), 20, 30)
}

const four_steps = "-s 20x30 -b 0,1,2,3"

test "a trim leaves lines off the top, and changes nothing else" with scenarios {
  with_frames(tall_hall(), () => {
    whole = sheet_for(four_steps)
    expect sheet_for("{four_steps} --trim 18")
      == Picture { width: 78, height: 38, bytes: whole.bytes[3 * 78 * 18..] }
  })
}

test "a trim of 0 is the same as none, byte for byte" with scenarios {
  with_frames(tall_hall(), () => {
    options = "{four_steps} {each("", "--page 100x100")}"
    (outcome, sheet) = (run_dance(options), read_file_bytes("out"))
    write_file("out", "the old sheet")
    expect run_dance("{options} --trim 0") == outcome
    expect read_file_bytes("out") == sheet
  })
}

test "a page's rows, its printed size and its summary go by the trimmed rows" with scenarios {
  (options, summary, density) = each(
    ("100x100 --trim 0", "1 row of 4 beats, 71 mm tall, in 78x56 pixels", 780),
    ("100x100 --trim 18", "2 rows of 2 beats, 50 mm tall, in 41x76 pixels", 760),
    ("150x100 --trim 18", "1 row of 4 beats, 73 mm tall, in 78x38 pixels", 520),
    ("100x190 --trim 18 --bar 2 --gap 30", "2 rows of 2 beats, 69 mm tall, in 55x76 pixels", 550),
  )

  with_frames(tall_hall(), () => expect_page("{four_steps} --page {options}", summary, density))
}

test "a trim leaves the counts and the margins their size" with scenarios {
  with_frames(film(steps([0, 1, 2], wide: 1, top: 200, tall: 30), 3, 240), () => {
    options = "-s 3x240 -b 0,2 --page 277x190 --trim 150"
    expect_page(options, "1 row of 2 beats, 189 mm tall, in 50x122 pixels", 643)
  })
}

test "the warnings count the lines that are trimmed too" with scenarios {
  // The top right corner flickers, in two frames that have no beat.
  frames = sketch("""
    .......... .........# .......... .........#
    .......... .......... .......... ..........
    .......... .......... .......... ..........
    .......... .......... .......... ..........
    .......... .......... .......... ..........
    .......... .......... .......... ..........
    ##........ ...##..... ......##.. ..........
    ##........ ...##..... ......##.. ..........
    ##........ ...##..... ......##.. ..........
    .......... .......... .......... ..........
    """)

  with_frames(frames, () => {
    sheet = sheet_for("-s 10x10 -b 0,2 --trim 4", unsure_at(1, 100))
    expect (sheet.width, sheet.height) == (40, 32)

    // Each pose fills all that's left of its frame.
    write_file("in", sketch("..# .## ... ... ..."))
    expect run_dance("-s 1x3 -b 0 --trim 2") == saved()
    expect run_dance("-s 1x3 -b 1 --trim 1 --background 2,4") == saved(large_pose(1, 2, 3))
  })
}

test "by default, a speck is measured against the whole frame, and may be trimmed" with scenarios {
  bare = ".".repeat(30_000)
  with_frames(sketch(bare[2..] + "##" + bare + bare), () => {
    expect run_dance("-s 300x100 -b 0 --trim 99") == nobody_at(1)
    write_file("in", sketch("##" + bare[5..] + "###" + bare + bare))
    expect sheet_for("-s 300x100 -b 0 --trim 99").height == 27
  })
}

test "a trim that would cut into a leap is an error, and the old sheet stays" with scenarios {
  with_frames(film(crossing), () => {
    write_file("out", "the old sheet")
    options = "-b 0,2,4 {each("", "--page 10x1000")} --trim {each(4, 17, 29)}"
    expect run_dance("-s 60x30 {options}") == cut_off_at(2, 3)
    expect read_file_bytes("out") == "the old sheet".bytes
  })
}

test "the error names the first beat that reaches highest, through all the rows" with scenarios {
  frames = sketch("""
    .... .... .... .... ....
    .... .#.. ..#. .... ....
    #... .#.. ..#. .... ....
    """)

  with_frames(frames, () => {
    expect run_dance("-s 4x3 -b 0,1,2 --page 10x1000 --trim 2") == cut_off_at(2, 1)
  })
}

test "a trim may touch the highest pose, and pass a leap that's on no beat" with scenarios {
  with_frames(film(crossing), () => {
    expect sheet_for("-s 60x30 -b 0,2,4 --trim 3").bytes
      == sheet_for("-s 60x30 -b 0,2,4").bytes[3 * film_width * 3..]
    expect sheet_for("-s 60x30 -b 0,4 --trim 16").bytes
      == sheet_for("-s 60x30 -b 0,4").bytes[3 * film_width * 16..]
  })
}
