// Reading the beats, and the other lists and times: --beats and --fps.
import server/scenarios { CommandResult, read_file_bytes, write_file }
import ../drawn_clips { crossing, film, on_the_spot, sketch }
import ../main { large_pose, nobody_at, refused, run_dance, saved, sheet_for, with_frames }

test "a beat that can't be shown is an error, and nothing is saved" with scenarios {
  with_frames(film(on_the_spot), () => {
    expect run_dance("-s 60x30 -b 0,5.1") == refused("beat 2 comes after the clip's 5 frames")
    expect run_dance("-s 60x30 -b 0,1,3,4") == nobody_at(3)

    for options in ["-b 1,0", "-b 0,1 -c 1", "-b 1 --overlap 100", "-b 1 --reach=-1s", ""] {
      expect run_dance("-s 60x30 {options}").exit_code == 2
    }

    expect read_file_bytes("out") is none
  })
}

test "a beat is refused if it's even a microsecond after the clip" with scenarios {
  with_frames(sketch("#... .... ...."), () => {
    expect run_dance("-s 4x1 -b 0,3.000001") == refused("beat 2 comes after the clip's 3 frames")
  })
}

test "a beat that's halfway between two frames takes the later" with scenarios {
  with_frames(sketch("###... ..#### ...... ...... ......"), () => {
    expect run_dance("-s 6x1 -b 0.2 --reach 0s", fps: "5/2") == saved(large_pose(1, 4, 6))
  })
}

test "an option that's given twice is refused, so that no beat is lost" with scenarios {
  with_frames(film(crossing), () => {
    expect run_dance("-s 60x30 {each("-b 0,1 -b 3,4", "-b 0 -b 1")}")
      == CommandResult { exit_code: 2, stderr: "dance: --beats was given twice (see --help)\n" }
    expect run_dance("-s 60x30 -b 0 --background 0,1 --background 3,4").exit_code == 2
    expect read_file_bytes("out") is none
  })
}

test "a blank beat is refused, so that no later count moves" with scenarios {
  with_frames(film(crossing), () => {
    outcome = run_dance("-s 60x30 -b '{each("1,,2", "0, ,2")}'")
    expect outcome.exit_code == 2 and outcome.stderr.contains("--beats")
    expect read_file_bytes("out") is none
  })
}

test "the beats may have blank lines, and one comma after the last" with scenarios {
  with_frames(film(crossing), () => {
    expect sheet_for("-s 60x30 -b '0,\n\n1 , 2,\n' --counts 1,2,3")
      == sheet_for("-s 60x30 -b 0,1,2")
  })
}

test "lists that begin with a byte-order mark make the same sheet" with scenarios {
  with_frames(sketch("#... .#.. .... ...."), () => {
    options = "-s 4x1 --reach 0s"
    expect run_dance("{options} -b 0,1 --counts '1,&' --background 2,3") == saved()
    unmarked = read_file_bytes("out")

    write_file("out", "the old sheet")
    lists = "-b '\u{feff}0\r\n1\r\n' --counts '\u{feff}1,&' --background '\u{feff}2,3'"
    expect run_dance("{options} {lists}") == saved()
    expect read_file_bytes("out") == unmarked
  })
}

table Ending | characters: Str {
  nothing    | ""
  line_feed  | "\n"
  both       | "\r\n"
  cut_by_cat | "\r"  // The shell's $(…) drops only the line feed.
}

test "a list is read as an editor saved it, and a mark anywhere but its start is refused" (
  ending: Ending,
  position: u8,
) with scenarios {
  (option, list) = each(("-b", "0,1.5"), ("-b 0,1 -c", "1,&"), ("-b 0 --background", "2,3"))
  with_frames(sketch("#... .#.. .#.. .... .... ...."), () => {
    options = "-s 4x1 {option}"
    typed = run_dance("{options} '{list}'")
    expect typed.exit_code == 0
    sheet = read_file_bytes("out")

    write_file("out", "the old sheet")
    in_a_file = each("", "\u{feff}") + list + ending.characters
    expect run_dance("{options} '{in_a_file}'") == typed
    expect read_file_bytes("out") == sheet

    // The mark goes after at least one character, which may be the first mark.
    var characters = in_a_file.char_list()
    characters.insert(1 + position % characters.size, '\u{feff}')
    spoiled = characters.map(character => "{character}").join("")
    expect run_dance("{options} '{spoiled}'").exit_code == 2
  })
}

test "a frame rate may have as many digits as a calculator prints" with scenarios {
  with_frames(sketch("!".repeat(60) + ".".repeat(1000)), () => {
    fps = each("29.97002997", "29.97002997002997")
    expect run_dance("-s 1x1 --reach 0s -b 1.985", fps) == saved(large_pose(1, 1, 1))
    expect run_dance("-s 1x1 --reach 0s -b 1.986", fps) == nobody_at(1)
  })
}
