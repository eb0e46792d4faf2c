test "the ferret gets to any place, even one just behind it, and stays in one piece" (
  x: u8,
  y: u8,
) {
  for pace in [F32(330), 720] {
    var ferret = Ferret(vec2(500, 500)), steps = 0
    while not ferret.run_to(vec2(F32(x), F32(y)) * 4, pace, 1.0 / 60.0) {
      steps += 1
      expect steps < 400
    }

    for k in 1..joint_count {
      expect 25 < (ferret.spine[k] - ferret.spine[k - 1]).length() < 33
    }
  }
}
