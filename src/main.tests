// These tests run the real main on a simulated machine.
import server/scenarios {
  CommandResult, check_all_or_nothing, read_file_bytes, run_command, write_file,
}
import ./drawn_clips {
  Dancer, crossing, dancer_color, film, film_height, film_width, on_the_spot, sketch, stage_color,
}
import ./lettering
import ./png_reader { Picture, read_png }

pub fn with_frames(frames: [u8], scene: fn()) {
  scenarios.run(main, autostart: false, files: [("in", frames)], scene)
}

// Runs the command on the frames in "in", and saves any sheet as "out".
pub fn run_dance(options: Str, fps: Str = "1") -> CommandResult {
  run_command("in -r {fps} -o out {options}")
}

pub fn saved_sheet() -> Picture {
  read_png(read_file_bytes("out") else panic("no sheet was saved"))
}

// Returns the sheet, from a run that has to print just these messages.
pub fn sheet_for(options: Str, messages: Str = "", fps: Str = "1") -> Picture {
  expect run_dance(options, fps) == saved(messages)
  saved_sheet()
}

pub fn saved(messages: Str = "") -> CommandResult { CommandResult { stderr: messages } }

pub fn refused(message: Str) -> CommandResult {
  CommandResult { exit_code: 1, stderr: "dance: {message}\n" }
}

pub fn nobody_at(beat: Int) -> CommandResult {
  refused(
    "nobody stands out from the background at beat {beat}. Try a lower --threshold, or "
      + "--background with a period when that spot is empty"
  )
}

pub fn cut_off_at(beat: Int, room: Int) -> CommandResult {
  refused("--trim would cut off the pose at beat {beat}. The most that can be trimmed is {room}")
}

pub fn unsure_at(area: Int, frame_area: Int) -> Text {
  "dance: warning: the background is unsure at {area} of {frame_area} pixels. Use --background "
    + "with some seconds when the stage is empty\n"
}

pub fn large_pose(beat: Int, area: Int, frame_area: Int) -> Text {
  "dance: warning: the pose at beat {beat} covers {area} of {frame_area} pixels. Check that the "
    + "light and the camera stayed the same\n"
}

// Expects a wrong command line, with a message that names the option.
pub fn expect_wrong_value(option: Str, value: Str) {
  with_frames(film(crossing), () => {
    outcome = run_dance("-s 60x30 -b 0 {option} '{value}'")
    expect outcome.exit_code == 2 and outcome.stderr.contains(option)
    expect read_file_bytes("out") is none
  })
}

// Expects only this line on standard error, and a sheet that states so many pixels a meter.
pub fn expect_page(options: Str, summary: Str, density: Int) {
  expect sheet_for(options, "dance: {summary}\n").density == density
}

// Expects the whole of a frame's dancer, moved sideways by `shift`, and at an opacity out of 256.
pub fn expect_dancer(sheet: Picture, frame: Int, dancer: Dancer?, shift: Int, opacity: Int) {
  Dancer { left, top, wide, tall } = dancer else panic("the frame has a dancer")
  for y in top..top + tall {
    for x in left..left + wide {
      (over, under) = (dancer_color(frame, x, y), stage_color(x + shift, y))
      for channel in 0..3 {
        mixed = Int(over[channel]) * opacity + Int(under[channel]) * (256 - opacity)
        expect sheet.pixel(x + shift, y)[channel] == (mixed + 128) / 256
      }
    }
  }
}

test "a dancer who keeps moving leaves no trace in the background" with scenarios {
  with_frames(film(crossing), () => {
    frame_bytes = 3 * film_width * film_height
    expect sheet_for("-s 60x30 -b 2").bytes[..frame_bytes]
      == film(crossing)[2 * frame_bytes..3 * frame_bytes]
  })
}

test "poses that are apart stay in place, and all but the last are faded" with scenarios {
  with_frames(film(crossing), () => {
    sheet = sheet_for("-s 60x30 -b 0.1,1.9,3.6")
    expect sheet.width == film_width
    expect_dancer(sheet, 0, crossing[0], 0, 112)
    expect_dancer(sheet, 2, crossing[2], 0, 208)
    expect_dancer(sheet, 4, crossing[4], 0, 256)
    expect sheet.pixel(16, 20) == stage_color(16, 20)
  })
}

test "a leap on the spot is shifted sideways, and keeps its height" with scenarios {
  with_frames(film(on_the_spot), () => {
    sheet = sheet_for("-s 60x30 -b 0,1 --overlap 0")
    expect_dancer(sheet, 0, on_the_spot[0], 0, 112)
    expect_dancer(sheet, 1, on_the_spot[1], 20, 256)

    leftward = sheet_for("-s 60x30 -b 0,1 --overlap 0 --order right-to-left")
    expect_dancer(leftward, 1, on_the_spot[1], -20, 256)
  })
}

test "two beats that fall on one frame both appear" with scenarios {
  with_frames(film(on_the_spot), () => {
    sheet = sheet_for("-s 60x30 -b 0,0.1 --overlap 0")
    expect_dancer(sheet, 0, on_the_spot[0], 0, 112)
    expect_dancer(sheet, 0, on_the_spot[0], 20, 256)
  })
}

// Expects bare paper below the brackets, apart from these counts, centered on these columns.
fn expect_counts(sheet: Picture, counts: [(Str, Int)]) {
  expect sheet.height == film_height + 26
  var paper = List.filled(3 * sheet.width * 21, u8(255))
  for (count, center) in counts {
    label = lettering.draw(count, 16)
    for at, ink in label.ink {
      (x, y) = (center - label.width / 2 + at % label.width, at / label.width)
      for channel in 0..3 { paper[3 * (y * sheet.width + x) + channel] = 255 - ink }
    }
  }

  expect sheet.bytes[3 * sheet.width * (film_height + 5)..] == paper
}

test "each count is beneath its pose, whichever way the dancers travel" with scenarios {
  with_frames(film(crossing), () => {
    expect_counts(sheet_for("-s 60x30 -b 0,2,4"), [("1", 6), ("2", 30), ("3", 54)])
    write_file("in", film(crossing.reversed()))
    expect_counts(sheet_for("-s 60x30 -b 0,2,4 -c 5,&,6"), [("5", 54), ("&", 30), ("6", 6)])
  })
}

test "the counts start again in each bar, unless they're given" with scenarios {
  with_frames(film(crossing), () => {
    expect_counts(sheet_for("-s 60x30 -b 0,2,4 --bar 2"), [("1", 6), ("2", 30), ("1", 54)])
    expect_counts(sheet_for("-s 60x30 -b 0,2,4 --bar 1"), [("1", 6), ("1", 30), ("1", 54)])
    expect_counts(sheet_for("-s 60x30 -b 0,2,4 --bar 2 -c 5,&,6"), [("5", 6), ("&", 30), ("6", 54)])
    expect sheet_for("-s 60x30 -b 0,2,4 --bar {Int.max_value()}") == sheet_for("-s 60x30 -b 0,2,4")
  })
}

test "a bar is a whole number of beats, from 1" with scenarios {
  expect_wrong_value("--bar", each("0", "-1", "1.5", "four", ""))
}

test "a gap is from 0 to 10000 columns" with scenarios {
  expect_wrong_value("--gap", each("-1", "10001", "1.5", "3px", ""))
}

test "a gap leaves just that many columns clear" with scenarios {
  with_frames(sketch("#".repeat(30) + ".".repeat(60)), () => {
    gap = each(0, 1, 10_000)
    sheet = sheet_for("-s 30x1 -b 0,0.1 --overlap 99 --gap {gap}", large_pose(1, 30, 30))
    expect sheet.width == 30 + gap + 30 + 5  // The margin is 5.
  })
}

test "a bracket shows which dancers a count belongs to" with scenarios {
  with_frames(film(on_the_spot), () => {
    sheet = sheet_for("-s 60x30 -b 0,1 --overlap 0")
    rows = List.filled_by(5, y => {
      List
        .filled_by(film_width, x => if sheet.pixel(x, film_height + y)[0] < 255 {
          "#"
        } else {
          "."
        })
        .join("")
    })

    expect rows.join("\n") == """
      ............................................................
      ....................#.............#..........#.............#
      ....................###############..........###############
      ............................................................
      ............................................................
      """
  })
}

test "counts that are wider than their poses don't collide, and aren't cut off" with scenarios {
  with_frames(film(crossing), () => {
    // Each label is 22 wide. The first starts 5 left of the frame, and the margin is 5 more.
    expect_counts(sheet_for("-s 60x30 -b 0,1,2 -c 10,11,12"), [("10", 16), ("11", 46), ("12", 76)])
  })
}

test "an empty frame isn't picked for being still" with scenarios {
  with_frames(film(on_the_spot), () => {
    expect_dancer(sheet_for("-s 60x30 -b 2 --reach 1s"), 1, on_the_spot[1], 0, 256)
  })
}

test "a dancer who stays put needs a period when the stage is empty" with scenarios {
  dancer = on_the_spot[0]
  with_frames(film([dancer, dancer, dancer, none, none]), () => {
    expect run_dance("-s 60x30 -b 1").exit_code == 1
    expect_dancer(sheet_for("-s 60x30 -b 1 --background 2,5"), 1, dancer, 0, 256)
    expect run_dance("-s 60x30 -b 1 --background 3,6")
      == refused("--background goes past the end of the clip")
    expect run_dance("-s 60x30 -b 1 --background 3").exit_code == 2
  })
}

const one_pixel = "-s 1x1 --reach 0s"

fn expect_pixel(options: Str, mark: Str) {
  sheet = sheet_for("{one_pixel} {options}", large_pose(1, 1, 1), fps: "30")
  expect sheet.pixel(sheet.width / 2, 0)[..] == sketch(mark)
}

fn expect_nobody(options: Str) {
  expect run_dance("{one_pixel} {options}", fps: "30") == nobody_at(1)
}

// The spot is clear in 8 frames of every 15.
fn minute_of_linked_arms() -> List<u8> { sketch("!!!!!!!........".repeat(120)) }

test "a spot that's clear in just over half of a minute is bare stage" with scenarios {
  with_frames(minute_of_linked_arms(), () => {
    expect_pixel("-b 0", "!")
    expect_nobody("-b 0.3")
  })
}

test "a long --background period counts all of its frames, and no others" with scenarios {
  with_frames(sketch("!".repeat(300)) + minute_of_linked_arms(), () => {
    expect_pixel("-b 0 --background 10,70", "!")
  })
}

test "one frame more than half decides the background" with scenarios {
  with_frames(sketch(".!".repeat(300) + "."), () => {
    expect_pixel("-b 0.1", "!")
    write_file("in", sketch(".#".repeat(300) + "."))
    expect_pixel("-b 0.1", "#")
  })
}

test "of two middle values, the background is the darker" with scenarios {
  with_frames(sketch("#.".repeat(300)), () => {
    expect_nobody("-b 0.1")
    write_file("in", sketch(".#".repeat(300)))
    expect_nobody("-b 0")
  })
}

test "red, green and blue each have their own exact median" with scenarios {
  // Only the first of these 501 frames has a median in any channel, and it has all three.
  frames = """
    5Kq9Ev3By0Uf8Fu7Tm7Zi4Hr3Jv4Ix9Ms6Uz2Co7Gy9Wz9Qg9Gj4Da1Hs3Ar6Ii3Et4Ih3Et2Iz4Ft8Tu2Cy8Wo4Gv
    7Gn7Nl8Hz1Hm8Fg1Ta2Av7Ph9Di1Hn6Ya6Tk2Zr1Gr6Cs9Pu6Sc6Ab8Id7Ok7Mj2Fx9Eo0Wv9Lz2Jx7Ao2Xw4Hi2Tl
    6Qf2Tf3Sm7Hf1Qj6Ln2Cv1Vr9Cl3Fk2Vz0Al8Ms2Gr2Gg6Rm9Wg8Bw3Dy0Td6Db7Gu7Hr4Lt0Ba6Se8Pk6Rk8Ms9Bz
    7Go9Bl3Nm6Ay7Bd4Ew1Qh6Ix4Cx8Xh2Yz3Yf6Uv4Uy0Hl2Qv2Bx8Xv6Cw9Ds0Ga4Zh0Qs7Fz6Md9Zv7Ap4Ef3Cr1Rx
    9Iu7Wr8Hd7Hw8Cw2Bk6Tt0Mj3Fl9Td3Uk8Wp6Cu1Lu0Gx2Ya2Xp6Qp3Jk8Az2Px9Yb9Zi9As2Mh2Ci3Eo1Zn4Wo0Ou
    2Mw1Ty4Ys4Rx9Cl0Cr4Eh0Et7Wc4Iv6My3Dt2Cw1Is6Ac3Tr2Sx8Qv9Bn7Ia8Sy4Om4Ed0Hv9Pw4Ru2Vm3Nh8Yd2Dl
    8Hy8Nb1Ln0Ym2Co0Sf3Sk6Xx6Qt6Qk0Wt6Ma0Df3Lw7Ag8Rx1By8Hc0Au3Vy1Ux6Av8Aa3Up9Gv7Pp0Qe2Hy2Qg8Eb
    9Iu7Hr1Yx9Zz2Zg1Bu4Nw2Lw8Ri1Zw9Ck4Aw8Im7Ck6Gz4Cy6Rs0On8Pu4Jt9Nl1Hu8Am2Ec0Uw7Eg1Oz6Dw7Am2Ya
    2Tc6Ox9Eh4Da9Js2Ik2Tn2Hp3Bn8Lg4Cz2Fu9Oc6Ns8Ud9Ot6Lc6Ox7Gj3Cz8Wy4Rp0Ww3Rl7Eg3Ad6An9Hb6Pj0Ay
    8If8Pg4Rg7Nu4Cw1Hj1Dx3Wy9Aw9Pz6Ax8Qy8Iu0Oj6Gf7Mx9Ms2Gn6Cf2Hr0Nd7Uo0Zu7Rw2Ef7Aw6Nh9Wv3Ux1Ay
    3Uz3Ca8Ew2Jz4Pt9Qg4Cy3Hs3Vm7Hc4Xy1Br7Ej3Fj2Bw6Lv7Uk3Ga9Pm7Vc1Ur7Lz6Iu6Qj2Sd1Pu3Yv0Nv0Is4Qm
    3Mf3Pv4Ip6Zr1Uy4Gl0Rv2Ca4Mi2Hc4Fx6Gl6Zw4Jz7At8Ty7Ip1Jw4Qu3Xi6If1Ev0Ek6Yj3Zm7Jo4Ya9Sk9Vi9Yt
    6Bz6Lz4Sx1Dc8Nu9Is2Ud4Ch7Fx8Cm0Oz6Fz3Wp6Lr8Mw4Cv8Rc9Sx2Du9Op9Tw4Hy9Vj9Qp6Qz6Qs9Sv7Eh9Yb0Il
    9Ae9Hu2Vg6Ht4Dg3Ft1Cg3He8Ao4Ss0Et6Rg6Hk3Ej6Ng8Jk1Rs0Iw2Fu8Cd7Hu1Iw7Ht6Fv6Tz6Ud4Gu8Fk4Or7Dn
    4He8Qs6Io7Mp6Ej9Cx9Xy6Ee8Ps7Eg3Tu4Fe9Eu2St6Bt7Yw9Eu7Ct3Zg1Ee2Fg4Ft9Pt7Rg7Qh0Rz8Sl6Oi1Vr1Cx
    4Ep8Sr0Wi0Dy2Ny2Tn3Aw2Nr3Bk8Dd6Ms8Yr6Ii8Yo0Rp6Fk4Gu4Fw6Cm4Lu7Zi0Sf0Fv4Qd2Gj9In4Dk8Qh4Xr6Jv
    9Qx6Wd8Vx1Nv8Gm4Yx8Mm7Ad2Fa2Eo0Os7Gb9Bx9Zs0Cp4Ug0Ul9Au6Ub7Bs8Pn
    """
  with_frames(frames.replace("\n", ""), () => expect_nobody("-b 0 --threshold 0"))
}

test "a beat that can't be shown is an error, and nothing is saved" with scenarios {
  with_frames(film(on_the_spot), () => {
    expect run_dance("-s 60x30 -b 0,5.1") == refused("beat 2 comes after the clip's 5 frames")
    expect run_dance("-s 60x30 -b 0,1,3,4") == nobody_at(3)

    for options in ["-b 1,0", "-b 0,1 -c 1", "-b 1 --overlap 100", "-b 1 --reach=-1s", ""] {
      expect run_dance("-s 60x30 {options}").exit_code == 2
    }

    expect read_file_bytes("out") is none
  })
}

test "an option that's given twice is refused, so that no beat is lost" with scenarios {
  with_frames(film(crossing), () => {
    expect run_dance("-s 60x30 -b 0,1 -b 3,4")
      == CommandResult { exit_code: 2, stderr: "dance: --beats was given twice (see --help)\n" }
    expect run_dance("-s 60x30 -b 0 --background 0,1 --background 3,4").exit_code == 2
    expect read_file_bytes("out") is none
  })
}

test "a blank beat is refused, so that no later count moves" with scenarios {
  with_frames(film(crossing), () => {
    outcome = run_dance("-s 60x30 -b '{each("1,,2", "0, ,2")}'")
    expect outcome.exit_code == 2 and outcome.stderr.contains("--beats")
    expect read_file_bytes("out") is none
  })
}

test "a blank in the background's period is refused" with scenarios {
  expect_wrong_value("--background", each("3,,4", ",3,4", "3,4,,"))
}

test "the beats may have blank lines, and one comma after the last" with scenarios {
  with_frames(film(crossing), () => {
    expect sheet_for("-s 60x30 -b '0,\n\n1 , 2,\n' --counts 1,2,3")
      == sheet_for("-s 60x30 -b 0,1,2")
  })
}

test "lists that begin with a byte-order mark make the same sheet" with scenarios {
  with_frames(sketch("#... .#.. .... ...."), () => {
    options = "-s 4x1 --reach 0s"
    expect run_dance("{options} -b 0,1 --counts '1,&' --background 2,3") == saved()
    unmarked = read_file_bytes("out")

    write_file("out", "the old sheet")
    lists = "-b '\u{feff}0\r\n1\r\n' --counts '\u{feff}1,&' --background '\u{feff}2,3'"
    expect run_dance("{options} {lists}") == saved()
    expect read_file_bytes("out") == unmarked
  })
}

table Ending | characters: Str {
  nothing    | ""
  line_feed  | "\n"
  both       | "\r\n"
  cut_by_cat | "\r"  // The shell's $(…) drops only the line feed.
}

test "a list is read as an editor saved it, and a mark anywhere but its start is refused" (
  ending: Ending,
  position: u8,
) with scenarios {
  (option, list) = each(("-b", "0,1.5"), ("-b 0,1 -c", "1,&"), ("-b 0 --background", "2,3"))
  with_frames(sketch("#... .#.. .#.. .... .... ...."), () => {
    options = "-s 4x1 {option}"
    typed = run_dance("{options} '{list}'")
    expect typed.exit_code == 0
    sheet = read_file_bytes("out")

    write_file("out", "the old sheet")
    in_a_file = each("", "\u{feff}") + list + ending.characters
    expect run_dance("{options} '{in_a_file}'") == typed
    expect read_file_bytes("out") == sheet

    // The mark goes after at least one character, which may be the first mark.
    var characters = in_a_file.char_list()
    characters.insert(1 + position % characters.size, '\u{feff}')
    spoiled = characters.map(character => "{character}").join("")
    expect run_dance("{options} '{spoiled}'").exit_code == 2
  })
}

test "a frame rate may have as many digits as a calculator prints" with scenarios {
  with_frames(sketch("!".repeat(60) + ".".repeat(1000)), () => {
    fps = each("29.97002997", "29.97002997002997")
    expect run_dance("-s 1x1 --reach 0s -b 1.985", fps) == saved(large_pose(1, 1, 1))
    expect run_dance("-s 1x1 --reach 0s -b 1.986", fps) == nobody_at(1)
  })
}

test "a file that isn't whole frames is refused" with scenarios {
  with_frames(film(crossing), () => {
    write_file("empty", "")
    expect run_dance("-s 61x30 -b 0")
      == refused("27000 bytes aren't a whole number of 61x30 RGB frames, so check --size")
    expect run_command("empty -s 60x30 -r 1 -b 0 -o out") == refused("the file of frames is empty")
    expect run_command("x -s 60x30 -r 1 -b 0 -o out") == refused("\"x\": no such file or folder")
    expect run_dance("-s 60 -b 0").exit_code == 2
    expect read_file_bytes("out") is none
  })
}

// The beat is on frame 2 of five, which are 8 by 8, and two of the empty stage follow. The error
// for a trim says how high the chosen frame's pose is.
fn expect_pose_at_line(top: Int, drawing: Str) {
  with_frames(sketch(drawing) + sketch(".".repeat(2 * 8 * 8)), () => {
    expect run_dance("-s 8x8 -b 2 --reach 1s --background 5,6 --trim 7") == cut_off_at(1, top)
  })
}

test "a stiller frame is passed over if the dancer has reached an edge" with scenarios {
  expect_pose_at_line(3, """
    ........ ........ ........ ........ ........
    ........ ........ ........ ........ ........
    ........ ........ ..##.... ........ ........
    ........ .....##. ..##.... ........ ........
    ........ .....##. ..##.... ##...... ##......
    ........ .....##. ..##.... ##...... ##......
    ........ .....##. ........ ##...... ##......
    ........ ........ ........ ........ ........
    """)
}

test "a stiller frame is passed over if it has only a lamp" with scenarios {
  expect_pose_at_line(2, """
    ........ ........ ........ ........ ........
    ........ ........ ........ .#...... .#......
    .....##. ........ ....##.. ........ ........
    .....##. .##..... ....##.. ........ ........
    .....##. .##..... ....##.. ........ ........
    .....##. .##..... ....##.. ........ ........
    ........ .##..... ........ ........ ........
    ........ ........ ........ ........ ........
    """)
}

test "a pose may have three quarters of the nearest's pixels, and no fewer" with scenarios {
  expect_pose_at_line(4, """
    ........ ........ ........ ........ ........
    .##..... .##..... ........ ........ ........
    .##..... .##..... ...##... ........ ........
    .#...... .#...... ...##... ........ ........
    ........ ........ ...##... .....##. .....##.
    ........ ........ ...##... .....##. .....##.
    ........ ........ ........ .....##. .....##.
    ........ ........ ........ ........ ........
    """)
}

test "a pose may touch an edge that the nearest's does, but no other" with scenarios {
  expect_pose_at_line(1, """
    ........ ........ ........ ........ ........
    ........ ........ ........ ###..... ###.....
    ........ ........ ........ ###..... ###.....
    ........ ........ ##...... ........ ........
    ........ ........ ##...... ........ ........
    ##...... ##...... ##...... ........ ........
    ##...... ##...... ##...... ........ ........
    ##...... ##...... ........ ........ ........
    """)
}

test "a flash on the beat doesn't make the other frames seem to have lost anyone" with scenarios {
  expect_pose_at_line(4, """
    ........ ........ !!!!!!!! ........ ........
    ........ ........ !!!!!!!! ........ ........
    ........ ........ !!!!!!!! ........ ........
    ........ .##..... !!!!!!!! ........ ........
    ........ .##..... !!!!!!!! .....##. .....##.
    ........ .##..... !!!!!!!! .....##. .....##.
    ........ .##..... !!!!!!!! .....##. .....##.
    ........ ........ !!!!!!!! ........ ........
    """)
}

test "the frames are never overwritten" with scenarios {
  with_frames(film(crossing), () => {
    expect run_command("in -s 60x30 -r 1 -b 0 -o ./in") == refused("--out is the file of frames")
    expect read_file_bytes("in") == film(crossing)
  })
}

test "whatever fails, the sheet is the old one or the new one" with scenarios {
  with_frames(film(crossing[..3]), () => {
    write_file("out", "the old sheet")
    check_all_or_nothing("in -s 60x30 -r 1 -b 0 -o out")
  })
}

data AnyDancer { left: u8, top: u8, wide: u8, tall: u8 }

fn AnyDancer.on_stage(self) -> Dancer {
  (left, top) = (Int(@left) % film_width, Int(@top) % film_height)
  Dancer { left, top, wide: 1 + @wide % (film_width - left), tall: 1 + @tall % (film_height - top) }
}

test "wherever the dancers stand, the last pose is whole, exact and at its own height" (
  dancers: [AnyDancer; 3],
  overlap: Percent,
) with scenarios {
  var frames: List<Dancer?> = [none]
  for dancer in dancers { frames.push(dancer.on_stage()) }
  with_frames(film(frames), () => {
    areas = dancers.map(dancer => dancer.on_stage().wide * dancer.on_stage().tall)
    warning = areas.find_where(area => area > 600).map(at => large_pose(at + 1, areas[at], 1800))
    sheet = sheet_for("-s 60x30 -b 1,2,3 --background 0,0.1 --overlap {overlap}", warning else "")

    // A faded pose is never this red, so these are the last pose's pixels.
    var found = List<(Int, Int)>()
    for y in 0..film_height {
      for x in 0..sheet.width {
        if sheet.pixel(x, y)[0] == dancer_color(3, 0, 0)[0] { found.push((x, y)) }
      }
    }

    last = dancers[2].on_stage()
    expect found.size == last.wide * last.tall
    expect_dancer(sheet, 3, last, found[0].0 - last.left, 256)
  })
}

test "by default, a dancer differs from the stage by more than 30" with scenarios {
  with_frames([130, 70, 130, 100, 100, 100, 100, 100, 100], () => {
    expect_nobody("-b 0")
    write_file("in", [100, 100, 131, 100, 100, 100, 100, 100, 100])
    expect run_dance("-s 1x1 -b 0") == saved(large_pose(1, 1, 1))
  })
}

test "by default, a frame may be 70 ms from its beat" with scenarios {
  with_frames(sketch("!" + ".".repeat(200)), () => {
    expect run_dance("-s 1x1 -b 0.070", fps: "1000") == saved(large_pose(1, 1, 1))
    expect run_dance("-s 1x1 -b 0.071", fps: "1000") == nobody_at(1)
  })
}

test "by default, 2% of a pose may be hidden" with scenarios {
  with_frames(sketch("!".repeat(200) + ".".repeat(300)), () => {
    sheet = sheet_for("-s 100x1 -b 0,1", large_pose(1, 100, 100))
    expect sheet.width == 98 + 100 + 5  // That's the shift, the pose and the margin.
  })
}

test "by default, a speck is less than 1/10,000 of a frame" with scenarios {
  with_frames(sketch("!!".pad_end(3 * 30_000, '.')), () => {
    expect run_dance("-s 300x100 -b 0") == nobody_at(1)
    write_file("in", sketch("!!!".pad_end(3 * 30_000, '.')))
    expect run_dance("-s 300x100 -b 0") == saved()
  })
}

fn expect_too_fine(reach: Str) {
  outcome = run_dance("-s 1x1 -b 0 --reach {reach}")
  expect outcome.exit_code == 2 and outcome.stderr.starts_with("dance: --reach ")
  expect outcome.stderr.contains("must be in whole microseconds")
}

test "a reach of one frame, as a calculator prints it, is refused for its last digits"
    with scenarios {
  with_frames(sketch("! . ."), () => expect_too_fine("0.0333333333s"))
}

type Billionths = Int where 0 <= it < 1_000_000_000

test "a reach in any unit is taken if it's whole microseconds, and if not the error says so" (
  whole: u8,
  billionths: Billionths,
) with scenarios {
  (unit, nanos) = each(("ns", 1), ("us", 1000), ("ms", 1_000_000), ("s", 1_000_000_000))
  fraction = billionths - billionths % each(1, 1000, 1_000_000, 1_000_000_000)
  reach = "{whole}.{fraction.zero_pad(9)}{unit}"
  with_frames(sketch("! . ."), () => {
    if (i128(whole) * 1_000_000_000 + fraction) * nanos % 1_000_000_000_000 == 0 {
      expect run_dance("-s 1x1 -b 0 --reach {reach}") == saved(large_pose(1, 1, 1))
    } else {
      expect_too_fine(reach)
    }
  })
}

test "a reach or a beat of thousands of years does no harm, at any rate" with scenarios {
  with_frames(sketch("! . ."), () => {
    (options, fps) = ("-s 1x1 --reach 100000000h", each("1000000000000/1", "1/1000000000"))
    expect run_dance("{options} -b 0", fps) == saved(large_pose(1, 1, 1))
    expect run_dance("{options} -b 0,100000000000", fps)
      == refused("beat 2 comes after the clip's 3 frames")
  })
}
