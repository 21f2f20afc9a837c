import ./fixtures { night, simple_catan }
import ./game_box { Weighing }
import ./weights { Weight }

fn weighed(weights: [Weight]) -> GameBox {
  var box = simple_catan()
  for grams in weights { box.weigh(Weighing { night: night(2), table: none, grams }) }
  box
}

fn status(box: GameBox) -> Status { trend_of(box, 1).status }

expect status(weighed([])) == :settled
expect status(weighed([1199, 1199])) == :settled
expect status(weighed([1198.999, 1198.999])) == :lasting(-1.001)
expect status(weighed([1196])) == :weigh_again
expect status(weighed([1196, 1200])) == :settled
expect status(weighed([1196, 1200, 1196])) == :weigh_again
expect status(weighed([1196, 1204])) == :weigh_again
expect status(weighed([1196, 1204, 1205])) == :lasting(5)

test "losses too small to see one at a time add up" {
  expect status(weighed([1199.4, 1198.8, 1198.2, 1197.6])) == :lasting(-2.4)
}

test "a count that accounts for the change settles it" {
  var box = weighed([1196, 1196])
  box.count(Map.of_pairs([("die", 1)]), none, night(2))
  expect status(box) == :settled
}

test "a count of the wrong pieces doesn't write a loss off" {
  var box = weighed([1196, 1196])
  box.count(Map.of_pairs([("robber", 1)]), none, night(2))
  expect status(box) == :weigh_again
  box.weigh(Weighing { night: night(2), table: none, grams: 1196 })
  expect status(box) == :lasting(-4)
}

test "a full count with a fresh weight starts again" {
  var box = weighed([1196, 1196])
  box.count(Map.of_pairs([("die", 2), ("road", 60), ("robber", 1)]), 1210, night(2))
  expect status(box) == :settled
}

type Offset = Int where -3 <= it <= 3

test "a change lasts if the two latest weighings are both light or both heavy" (
  offsets: List<Offset>,
) {
  latest = offsets.last() else 0
  earlier = offsets.get(offsets.size - 2) else 0
  expected: Status = if (latest < -1 and earlier < -1) or (latest > 1 and earlier > 1) {
    :lasting(Grams(latest))
  } else if latest.abs() > 1 {
    :weigh_again
  } else {
    :settled
  }

  expect status(weighed(offsets.map(offset => Weight(1200 + offset)))) == expected
}
