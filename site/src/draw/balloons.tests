import ../rules/fields { Field }

// A balloon reaches 0.195 from its middle, and a letter 0.14.
test "no balloon ever covers another's letter, or leaves the picture" {
  set_time_limit(120s)
  field = each(Field.patch, Field.hill, Field.harvest)
  var round = Round(field, each(1..5), is_demonstration: each(true, false))
  while not round.is_over() {
    round.advance(0.1)
    balloons = places(round)
    for number, balloon in balloons {
      expect balloons[..number].all(other => other.distance_to(balloon) > 0.195 + 0.14)
      expect balloon.y + 0.195 < F64(field.rows) + 2.6
    }
  }
}

test "a balloon that has room stays where it would be alone" {
  var round = Round(:harvest, 4)
  round.advance(5.0)
  for number, balloon in places(round) { expect balloon == place_if_alone(round, number) }
}
