test "a press lands on the ferret wherever it's drawn, from its nose to its paws" (
  steps: u8,
  turning: i8,
) {
  var ferret = Ferret(vec2(500, 500))
  for _ in 0..steps { ferret.move(330, F32(turning) / 40, 1.0 / 60.0) }

  for x in -70..=70 by 4 {
    for y in -70..=70 by 4 {
      offset = vec2(F32(x), F32(y))
      is_solid = face(vec2(offset.x, offset.y.abs()) / 1.15, 0).a > 0.6
      expect not is_solid or ferret.covers(ferret.head() + offset.rotate(direction(ferret.heading)))
    }
  }

  for part in parts(ferret) {
    for k in 0..12 {
      expect ferret.covers(part.to + direction(F32(k) * 0.52) * part.to_radius)
    }
  }
}
