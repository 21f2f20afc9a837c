// Which heavy boxes are named for a short game's pieces.
import ./fixtures { count_piece, new_cafe, weigh_once }
import ./pieces { Count }
import ./plan { plan_for }
import ./weights { Weight }

// Returns the boxes that are named for each piece that Catan is short of.
fn named(cafe: Cafe) -> List<Text> {
  plan_for(cafe).to_restock[0].shortages.flat_map(
    shortage => shortage.heavy_boxes.map(
      heavy => "{shortage.piece.name}: {heavy.name} {weights.shown(heavy.excess)}"
    )
  )
}

test "a heavy box is only named if it gained on the same night, at the same table or the next" {
  here: Table? = each(none, 3)
  there: Table? = each(none, 1, 2, 3, 4, 5)
  day = each(1, 2, 3)
  var cafe = new_cafe()
  weigh_once(edit cafe, "Catan", 2, here, 1196)
  weigh_once(edit cafe, "Azul", day, there, 904)
  count_piece(edit cafe, "Catan", 3, "die", 1)
  if day == 2 and here == 3 and there is some(2..=4) {
    expect named(cafe) == ["die: Azul 4 g"]
  } else {
    expect named(cafe).is_empty()
  }
}

test "no box is named if the game wasn't seen to lose the piece's weight beside it" {
  grams = each(Weight(1200), Weight(1196.201), Weight(1204))
  var cafe = new_cafe()
  weigh_once(edit cafe, "Catan", 2, 3, grams)
  weigh_once(edit cafe, "Azul", 2, 4, 904)
  count_piece(edit cafe, "Catan", 2, "die", 1)
  expect named(cafe).is_empty()
}

test "a box that got heavy elsewhere isn't named for having sat beside the game" {
  earlier = each(Weight(904), Weight(903), Weight(908))
  var cafe = new_cafe()
  weigh_once(edit cafe, "Azul", 1, 9, earlier)
  weigh_once(edit cafe, "Catan", 2, 3, 1196)
  weigh_once(edit cafe, "Azul", 2, 4, 904)
  count_piece(edit cafe, "Catan", 2, "die", 1)
  expect named(cafe).is_empty()
}

test "a box stays named on later trips, unless it has weighed right in between" {
  between = each(Weight(904), Weight(900))
  var cafe = new_cafe()
  weigh_once(edit cafe, "Catan", 2, 3, 1196)
  count_piece(edit cafe, "Catan", 2, "die", 1)
  weigh_once(edit cafe, "Azul", 2, 4, 904)
  weigh_once(edit cafe, "Azul", 3, 9, between)
  weigh_once(edit cafe, "Azul", 4, 9, 904.1)
  expect named(cafe) == if between == 904 { ["die: Azul 4.1 g"] } else { [] }
}

test "pieces that were lost on one trip can be in different boxes" {
  var cafe = new_cafe()
  weigh_once(edit cafe, "Catan", 2, 3, 1188.5)
  weigh_once(edit cafe, "Azul", 2, 4, 907.5)
  weigh_once(edit cafe, "Sagrada", 2, 2, 904)
  count_piece(edit cafe, "Catan", 2, "die", 1)
  count_piece(edit cafe, "Catan", 2, "road", 55)
  expect named(cafe) == ["die: Sagrada 4 g", "road: Azul 7.5 g"]
}

test "a box that took a piece on two nights is named once, if the game lacks both" {
  dice = each(0, 1)
  var cafe = new_cafe()
  weigh_once(edit cafe, "Catan", 2, 3, 1196)
  weigh_once(edit cafe, "Azul", 2, 4, 904)
  weigh_once(edit cafe, "Catan", 3, 7, 1192)
  weigh_once(edit cafe, "Azul", 3, 7, 908)
  count_piece(edit cafe, "Catan", 3, "die", Count(dice))
  expect named(cafe) == if dice == 0 { ["die: Azul 8 g"] } else { [] }
}

test "no box is named for a piece that the game went out without" {
  var cafe = new_cafe()
  weigh_once(edit cafe, "Catan", 1, 9, 1192)
  count_piece(edit cafe, "Catan", 1, "die", 0)
  weigh_once(edit cafe, "Catan", 2, 3, 1188)
  weigh_once(edit cafe, "Azul", 2, 4, 904)
  expect named(cafe).is_empty()
}

test "a game is never sent to its own box" {
  var cafe = new_cafe()
  weigh_once(edit cafe, "Catan", 2, 3, 1196)
  count_piece(edit cafe, "Catan", 2, "die", 1)
  weigh_once(edit cafe, "Catan", 2, 4, 1200)
  expect named(cafe).is_empty()
}

type Remedy = turned_up | restocked | replaced_at_once

test "no heavy box is named for a loss that was put right" {
  var cafe = new_cafe()
  weigh_once(edit cafe, "Catan", 2, 3, 1196)
  weigh_once(edit cafe, "Azul", 2, 4, 904)
  match each(Remedy.all) {
    :turned_up => weigh_once(edit cafe, "Catan", 3, none, 1200)
    :restocked => {
      count_piece(edit cafe, "Catan", 3, "die", 1)
      weigh_once(edit cafe, "Catan", 3, none, 1196)
      count_piece(edit cafe, "Catan", 3, "die", 2)
    }
    :replaced_at_once => {
      count_piece(edit cafe, "Catan", 2, "die", 2)
      weigh_once(edit cafe, "Catan", 2, none, 1200)
    }
  }

  weigh_once(edit cafe, "Catan", 4, 9, 1196)
  weigh_once(edit cafe, "Sagrada", 4, 9, 904)
  count_piece(edit cafe, "Catan", 4, "die", 1)
  expect named(cafe) == ["die: Sagrada 4 g"]
}

test "a miscount, a short weight that's right or another piece's restock doesn't end the search" {
  var cafe = new_cafe()
  weigh_once(edit cafe, "Catan", 2, 3, 1187)
  weigh_once(edit cafe, "Azul", 2, 4, 904)
  count_piece(edit cafe, "Catan", 2, "robber", 0)
  count_piece(edit cafe, "Catan", 2, "die", 2)
  count_piece(edit cafe, "Catan", 2, "die", 1)
  weigh_once(edit cafe, "Catan", 3, none, 1187)
  count_piece(edit cafe, "Catan", 3, "robber", 1)
  weigh_once(edit cafe, "Catan", 3, none, 1196)
  expect named(cafe) == ["die: Azul 4 g"]
}
