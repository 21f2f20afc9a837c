import ./fixtures { night, simple_catan }

test "a new box is complete, apart from the exceptions" {
  box = GameBox.new("Spare", simple_catan().pieces, Map.of_pairs([("road", 57)]), 1195, night(1))
  expect box.pieces.map(piece => box.recorded(piece)) == [2, 57, 1]
  expect box.expected == 1195
}

test "a count moves the expected weight by the pieces that it changed" {
  var box = simple_catan()
  box.count(Map.of_pairs([("road", 57)]), none, night(2))
  expect box.expected == 1195.5
  box.count(Map.of_pairs([("die", 3), ("road", 57)]), none, night(3))
  expect box.expected == 1199.5
  expect box.pieces.map(piece => box.recorded(piece)) == [3, 57, 1]
}

test "a game is playable at its minimum, and not below it" {
  var box = simple_catan()
  box.count(Map.of_pairs([("road", 56), ("robber", 0)]), none, night(2))
  expect box.is_playable()
  box.count(Map.of_pairs([("road", 55)]), none, night(2))
  expect not box.is_playable()
  box.count(Map.of_pairs([("die", 2), ("robber", 1)]), none, night(2))
  expect not box.is_playable()
}

test "only a count of every piece can set a fresh weight" {
  var box = simple_catan()
  expect box.count(Map.of_pairs([("die", 2), ("road", 60)]), 1190, night(2)) fails Refusal {
    message: "a fresh weight needs a count of every piece, and robber is left out",
  }

  box.count(Map.of_pairs([("die", 2), ("road", 60), ("robber", 1)]), 1190, night(2))
  expect box.expected == 1190
}

test "impossible weights are refused" {
  var box = simple_catan()
  expect GameBox.new("Light", box.pieces, Map(), 106.999, night(1)) fails Refusal {
    message: "those pieces would weigh more than the whole box",
  }

  expect GameBox.new("Bare", box.pieces, Map(), 107, night(1)).expected == 107
  expect box.count(Map.of_pairs([("robber", 1_000_000)]), none, night(2)) fails Refusal {
    message: "no box could weigh what that count adds up to",
  }
}

type Kind = Int where 0 <= it <= 2
type Few = Int where 0 <= it <= 2
type Listed = Int where 1 <= it <= 9

type Chore =
  | relist([Listed?; 3])  // each kind's weight, right or wrong, or none to leave it out
  | recount(Kind, Few)
  | count_and_weigh

fn list_of(weights: [Listed?; 3]) -> List<Piece> {
  [0, 1, 2].filter_map(kind => weights[kind].map(grams => Piece {
    name: "{kind}",
    grams: Weight(grams),
    full: 2,
    minimum: 0,
  }))
}

fn true_weight(held: [Few; 3]) -> Weight { Weight(500 + held[0] + 4 * held[1] + 7 * held[2]) }

test "whatever was listed before, counts from the true list give the true weight" (
  chores: List<Chore>,
) {
  true_list = list_of([1, 4, 7])
  var held: [Few; 3] = [2, 2, 2]
  var box = GameBox.new("Box", true_list, Map(), true_weight(held), night(1))
  for chore in chores {
    listed = [0, 1, 2].filter(kind => box.pieces.any(piece => piece.name == "{kind}"))
    match chore {
      :relist(weights) => if [0, 1, 2].all(kind => weights[kind] is not none or held[kind] == 0) {
        box.revise(list_of(weights))
      }
      :recount(kind, count) => if listed.has(kind) {
        held[kind] = count
        box.count(Map.of_pairs([("{kind}", Count(count))]), none, night(2))
      }
      :count_and_weigh => {
        counts: Counts = Map.of(listed, kind => ("{kind}", Count(held[kind])))
        box.count(counts, true_weight(held), night(2))
      }
    }
  }

  box.revise(true_list)
  for kind in 0..3 {
    box.count(Map.of_pairs([("{kind}", Count(held[kind]))]), none, night(3))
  }

  expect box.expected == true_weight(held)
}

type Minimums = [Few?; 3]  // none leaves a kind off the list
type Upkeep = set_minimums(Minimums) | tally(Kind, Few)

fn list_needing(minimums: Minimums) -> List<Piece> {
  [0, 1, 2].filter_map(kind => minimums[kind].map(minimum => Piece {
    name: "{kind}",
    grams: 1,
    full: 2,
    minimum,
  }))
}

test "a list is only refused if it drops a piece that's held, or ends a shortage that was counted" (
  steps: List<Upkeep>,
) {
  var minimums: Minimums = [1, 1, none], held: [Few; 3] = [2, 2, 0]
  var was_counted_short = [false, false, false]
  var box = GameBox.new("Box", list_needing(minimums), Map(), 500, night(1))
  for step in steps {
    match step {
      :tally(kind, count) => if minimums[kind] is some(minimum) {
        box.count(Map.of_pairs([("{kind}", Count(count))]), none, night(2))
        held[kind] = count
        was_counted_short[kind] = count < minimum
      }
      :set_minimums(wanted) => {
        is_fair = [0, 1, 2].all(kind => match wanted[kind] {
          some(minimum) => held[kind] < minimum or not was_counted_short[kind]
          none => held[kind] == 0 and not was_counted_short[kind]
        })

        if is_fair {
          box.revise(list_needing(wanted))
          minimums = wanted
        } else {
          expect box.revise(list_needing(wanted)) fails Refusal { .. }
        }
      }
    }

    expect box.is_playable() == [0, 1, 2].all(kind => held[kind] >= (minimums[kind] else 0))
    if was_counted_short.has(true) { expect not box.is_playable() }
  }
}

type Heavy = Int where 1 <= it <= 600

test "revise takes just the weights that add does, and any loss can then be counted" (
  weights: [Heavy; 3],
  before: [Few; 3],
  after: [Few; 3],
) {
  list = [0, 1, 2].map(kind => Piece {
    name: "{kind}",
    grams: Weight(weights[kind]),
    full: 2,
    minimum: 0,
  })

  could_add = {
    _ = GameBox.new("Box", list, Map(), 1001, night(1))
    true
  } catch _ {
    false
  }

  var box = GameBox.new("Box", list_of([1, 4, 7]), Map(), 1001, night(1))
  box.count(Map.of([0, 1, 2], kind => ("{kind}", Count(before[kind]))), none, night(2))
  if not could_add {
    expect box.revise(list) fails Refusal { .. }
    return
  }

  box.revise(list)
  box.count(Map.of([0, 1, 2], kind => ("{kind}", Count(after[kind]))), none, night(3))
}
