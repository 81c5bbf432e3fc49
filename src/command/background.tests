// Finding the empty stage, and what stands out from it: --background, --threshold and --speck.
import server/scenarios { write_file }
import ../drawn_clips { crossing, film, film_height, film_width, on_the_spot, sketch }
import ../main {
  expect_dancer, expect_wrong_value, large_pose, nobody_at, refused, run_dance, saved, sheet_for,
  with_frames,
}

test "a dancer who keeps moving leaves no trace in the background" with scenarios {
  with_frames(film(crossing), () => {
    frame_bytes = 3 * film_width * film_height
    expect sheet_for("-s 60x30 -b 2").bytes[..frame_bytes]
      == film(crossing)[2 * frame_bytes..3 * frame_bytes]
  })
}

test "a dancer who stays put needs a period when the stage is empty" with scenarios {
  dancer = on_the_spot[0]
  with_frames(film([dancer, dancer, dancer, none, none]), () => {
    expect run_dance("-s 60x30 -b 1").exit_code == 1
    expect_dancer(sheet_for("-s 60x30 -b 1 --background 2,5"), 1, dancer, 0, 256)
    expect run_dance("-s 60x30 -b 1 --background 3,6")
      == refused("--background goes past the end of the clip")
    expect run_dance("-s 60x30 -b 1 --background 3").exit_code == 2
  })
}

test "a blank in the background's period is refused" with scenarios {
  expect_wrong_value("--background", each("3,,4", ",3,4", "3,4,,"))
}

const one_pixel = "-s 1x1 --reach 0s"

fn expect_pixel(options: Str, mark: Str) {
  sheet = sheet_for("{one_pixel} {options}", large_pose(1, 1, 1), fps: "30")
  expect sheet.pixel(sheet.width / 2, 0)[..] == sketch(mark)
}

fn expect_nobody(options: Str) {
  expect run_dance("{one_pixel} {options}", fps: "30") == nobody_at(1)
}

// The spot is clear in 8 frames of every 15.
fn minute_of_linked_arms() -> List<u8> { sketch("!!!!!!!........".repeat(120)) }

test "a spot that's clear in just over half of a minute is bare stage" with scenarios {
  with_frames(minute_of_linked_arms(), () => {
    expect_pixel("-b 0", "!")
    expect_nobody("-b 0.3")
  })
}

test "a long --background period counts all of its frames, and no others" with scenarios {
  with_frames(sketch("!".repeat(300)) + minute_of_linked_arms(), () => {
    expect_pixel("-b 0 --background 10,70", "!")
  })
}

test "one frame more than half decides the background" with scenarios {
  with_frames(sketch(".!".repeat(300) + "."), () => {
    expect_pixel("-b 0.1", "!")
    write_file("in", sketch(".#".repeat(300) + "."))
    expect_pixel("-b 0.1", "#")
  })
}

test "of two middle values, the background is the darker" with scenarios {
  with_frames(sketch("#.".repeat(300)), () => {
    expect_nobody("-b 0.1")
    write_file("in", sketch(".#".repeat(300)))
    expect_nobody("-b 0")
  })
}

test "red, green and blue each have their own exact median" with scenarios {
  // Only the first of these 501 frames has a median in any channel, and it has all three.
  frames = """
    5Kq9Ev3By0Uf8Fu7Tm7Zi4Hr3Jv4Ix9Ms6Uz2Co7Gy9Wz9Qg9Gj4Da1Hs3Ar6Ii3Et4Ih3Et2Iz4Ft8Tu2Cy8Wo4Gv
    7Gn7Nl8Hz1Hm8Fg1Ta2Av7Ph9Di1Hn6Ya6Tk2Zr1Gr6Cs9Pu6Sc6Ab8Id7Ok7Mj2Fx9Eo0Wv9Lz2Jx7Ao2Xw4Hi2Tl
    6Qf2Tf3Sm7Hf1Qj6Ln2Cv1Vr9Cl3Fk2Vz0Al8Ms2Gr2Gg6Rm9Wg8Bw3Dy0Td6Db7Gu7Hr4Lt0Ba6Se8Pk6Rk8Ms9Bz
    7Go9Bl3Nm6Ay7Bd4Ew1Qh6Ix4Cx8Xh2Yz3Yf6Uv4Uy0Hl2Qv2Bx8Xv6Cw9Ds0Ga4Zh0Qs7Fz6Md9Zv7Ap4Ef3Cr1Rx
    9Iu7Wr8Hd7Hw8Cw2Bk6Tt0Mj3Fl9Td3Uk8Wp6Cu1Lu0Gx2Ya2Xp6Qp3Jk8Az2Px9Yb9Zi9As2Mh2Ci3Eo1Zn4Wo0Ou
    2Mw1Ty4Ys4Rx9Cl0Cr4Eh0Et7Wc4Iv6My3Dt2Cw1Is6Ac3Tr2Sx8Qv9Bn7Ia8Sy4Om4Ed0Hv9Pw4Ru2Vm3Nh8Yd2Dl
    8Hy8Nb1Ln0Ym2Co0Sf3Sk6Xx6Qt6Qk0Wt6Ma0Df3Lw7Ag8Rx1By8Hc0Au3Vy1Ux6Av8Aa3Up9Gv7Pp0Qe2Hy2Qg8Eb
    9Iu7Hr1Yx9Zz2Zg1Bu4Nw2Lw8Ri1Zw9Ck4Aw8Im7Ck6Gz4Cy6Rs0On8Pu4Jt9Nl1Hu8Am2Ec0Uw7Eg1Oz6Dw7Am2Ya
    2Tc6Ox9Eh4Da9Js2Ik2Tn2Hp3Bn8Lg4Cz2Fu9Oc6Ns8Ud9Ot6Lc6Ox7Gj3Cz8Wy4Rp0Ww3Rl7Eg3Ad6An9Hb6Pj0Ay
    8If8Pg4Rg7Nu4Cw1Hj1Dx3Wy9Aw9Pz6Ax8Qy8Iu0Oj6Gf7Mx9Ms2Gn6Cf2Hr0Nd7Uo0Zu7Rw2Ef7Aw6Nh9Wv3Ux1Ay
    3Uz3Ca8Ew2Jz4Pt9Qg4Cy3Hs3Vm7Hc4Xy1Br7Ej3Fj2Bw6Lv7Uk3Ga9Pm7Vc1Ur7Lz6Iu6Qj2Sd1Pu3Yv0Nv0Is4Qm
    3Mf3Pv4Ip6Zr1Uy4Gl0Rv2Ca4Mi2Hc4Fx6Gl6Zw4Jz7At8Ty7Ip1Jw4Qu3Xi6If1Ev0Ek6Yj3Zm7Jo4Ya9Sk9Vi9Yt
    6Bz6Lz4Sx1Dc8Nu9Is2Ud4Ch7Fx8Cm0Oz6Fz3Wp6Lr8Mw4Cv8Rc9Sx2Du9Op9Tw4Hy9Vj9Qp6Qz6Qs9Sv7Eh9Yb0Il
    9Ae9Hu2Vg6Ht4Dg3Ft1Cg3He8Ao4Ss0Et6Rg6Hk3Ej6Ng8Jk1Rs0Iw2Fu8Cd7Hu1Iw7Ht6Fv6Tz6Ud4Gu8Fk4Or7Dn
    4He8Qs6Io7Mp6Ej9Cx9Xy6Ee8Ps7Eg3Tu4Fe9Eu2St6Bt7Yw9Eu7Ct3Zg1Ee2Fg4Ft9Pt7Rg7Qh0Rz8Sl6Oi1Vr1Cx
    4Ep8Sr0Wi0Dy2Ny2Tn3Aw2Nr3Bk8Dd6Ms8Yr6Ii8Yo0Rp6Fk4Gu4Fw6Cm4Lu7Zi0Sf0Fv4Qd2Gj9In4Dk8Qh4Xr6Jv
    9Qx6Wd8Vx1Nv8Gm4Yx8Mm7Ad2Fa2Eo0Os7Gb9Bx9Zs0Cp4Ug0Ul9Au6Ub7Bs8Pn
    """
  with_frames(frames.replace("\n", ""), () => expect_nobody("-b 0 --threshold 0"))
}

test "by default, a dancer differs from the stage by more than 30" with scenarios {
  with_frames([130, 70, 130, 100, 100, 100, 100, 100, 100], () => {
    expect_nobody("-b 0")
    write_file("in", [100, 100, 131, 100, 100, 100, 100, 100, 100])
    expect run_dance("-s 1x1 -b 0") == saved(large_pose(1, 1, 1))
  })
}

test "by default, a speck is less than 1/10,000 of a frame" with scenarios {
  with_frames(sketch("!!".pad_end(3 * 30_000, '.')), () => {
    expect run_dance("-s 300x100 -b 0") == nobody_at(1)
    write_file("in", sketch("!!!".pad_end(3 * 30_000, '.')))
    expect run_dance("-s 300x100 -b 0") == saved()
  })
}
