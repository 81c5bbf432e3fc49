// Reading the frames and saving the sheet, without harm to either.
import server/scenarios { check_all_or_nothing, read_file_bytes, run_command, write_file }
import ../drawn_clips { crossing, film, sketch }
import ../main { refused, run_dance, with_frames }

test "a file that isn't whole frames is refused" with scenarios {
  with_frames(film(crossing), () => {
    write_file("empty", "")
    expect run_dance("-s 61x30 -b 0")
      == refused("27000 bytes aren't a whole number of 61x30 RGB frames, so check --size")
    expect run_command("empty -s 60x30 -r 1 -b 0 -o out") == refused("the file of frames is empty")
    expect run_command("x -s 60x30 -r 1 -b 0 -o out") == refused("\"x\": no such file or folder")
    expect run_dance("-s 60 -b 0").exit_code == 2

    write_file("in", sketch("#... .... ...."))
    expect run_dance("-s 5x1 -b 0")
      == refused("36 bytes aren't a whole number of 5x1 RGB frames, so check --size")
    expect read_file_bytes("out") is none
  })
}

test "the frames are never overwritten" with scenarios {
  (frames, size) = each((film(crossing), "60x30"), (sketch("#... .... ...."), "4x1"))
  with_frames(frames, () => {
    expect run_command("in -s {size} -r 1 -b 0 -o ./in") == refused("--out is the file of frames")
    expect read_file_bytes("in") == frames
  })
}

test "whatever fails, the sheet is the old one or the new one" with scenarios {
  with_frames(film(crossing[..3]), () => {
    write_file("out", "the old sheet")
    check_all_or_nothing("in -s 60x30 -r 1 -b 0 -o out")
  })
}
