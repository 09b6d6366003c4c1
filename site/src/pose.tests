import ./levels { levels }
import ./shape { Side }

test "the pose catches up with the game, however hurried the turns" (turns: List<(Side, u8)>) {
  var game = levels[each(2, 7)].dip()
  var pose = Pose.at_rest(game)
  for (side, milliseconds) in turns {
    _ = game.turn(side)
    pose.advance(game, F64(milliseconds) / 1000.0)
  }

  for _ in 0..180 { pose.advance(game, 1.0 / 60.0) }

  rest = Pose.at_rest(game)
  expect shortest_turn(pose.angle, rest.angle).abs() < 0.001
  expect pose.thicknesses.map(thickness => thickness.round_to(2)) == rest.thicknesses
  expect (pose.seconds_since_end is none) == (game.outcome() == :playing)
}

expect shortest_turn(0.0, 1.5 * pi).is_near(-0.5 * pi, 0.001)
expect shortest_turn(pi, 0.0).is_near(pi, 0.001)
