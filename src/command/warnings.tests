// When each warning is printed, and what it says.
import server/scenarios { run_command, write_file }
import ../drawn_clips { sketch }
import ../main { large_pose, nobody_at, refused, run_dance, saved, unsure_at, with_frames }

test "a pixel is unsure if it differs in half of the frames, and not in fewer" with scenarios {
  with_frames(sketch("#... #... .... ...."), () => {
    expect run_dance("-s 4x1 -b 0") == saved(unsure_at(1, 4))
    write_file("in", sketch("#... #... .... .... ...."))
    expect run_dance("-s 4x1 -b 0") == saved()
  })
}

test "any channel makes a pixel unsure, but only in the background's frames" with scenarios {
  period = "rr=+.... gg...... b.=+.... ........"
  with_frames(sketch("....#... {period}" + " ........".repeat(4)), () => {
    expect run_dance("-s 8x1 -b 0 --background 1,4") == saved(unsure_at(3, 8))
    expect run_dance("-s 8x1 -b 0 --background 1,4 --threshold 29") == saved(unsure_at(4, 8))
    expect run_dance("-s 8x1 -b 0") == saved()
  })
}

test "one unsure pixel in a thousand isn't warned about, and more are" with scenarios {
  with_frames(sketch("##" + ".".repeat(1998)), () => {
    expect run_dance("-s 40x25 -b 0") == saved(unsure_at(2, 1000))
    write_file("in", sketch("#" + ".".repeat(1999)))
    expect run_dance("-s 40x25 -b 0") == saved()
    write_file("in", sketch("#" + ".".repeat(1997)))
    expect run_dance("-s 37x27 -b 0") == saved(unsure_at(1, 999))
  })
}

test "a speck is unsure too, and the background's warning comes first" with scenarios {
  with_frames(sketch("###..#.. ........"), () => {
    expect run_dance("-s 8x1 -b 0 --speck 2") == saved(unsure_at(4, 8) + large_pose(1, 3, 8))
  })
}

test "only the first pose with more than a third of a frame is warned about" with scenarios {
  with_frames(sketch("##.... ..###. ######" + " ......".repeat(4)), () => {
    expect run_dance("-s 6x1 -b 0,1,2") == saved(large_pose(2, 3, 6))
    expect run_dance("-s 6x1 -b 0") == saved()
  })
}

test "a pose is measured as it's pasted, without its specks and with its pinholes" with scenarios {
  with_frames(sketch("##.##....... ####...#...." + " ............".repeat(3)), () => {
    expect run_dance("-s 12x1 -b 0,1 --speck 0") == saved(large_pose(2, 5, 12))
    expect run_dance("-s 12x1 -b 0 --speck 2") == saved(large_pose(1, 5, 12))
    expect run_dance("-s 12x1 -b 1 --speck 2") == saved()

    write_file("in", sketch("##.##....#.. ............ ............"))
    expect run_dance("-s 12x1 -b 0 --speck 2") == saved(large_pose(1, 5, 12))
  })
}

test "a run that fails prints only its error" with scenarios {
  with_frames(sketch("##.. #... .... ...."), () => {
    expect run_dance("-s 4x1 -b 0") == saved(unsure_at(1, 4) + large_pose(1, 2, 4))
    expect run_dance("-s 4x1 -b 0,3") == nobody_at(2)
    expect run_command("in -s 4x1 -r 1 -b 0 -o no/out")
      == refused("\"no/out\": no such file or folder")

    write_file("in", sketch("#... #... .... ...."))
    expect run_dance("-s 4x1 -b 0,3 --reach 0s") == nobody_at(2)
  })
}
