fn ready(number: Int, soonest: Pace = 100) -> ReadyPiece { ReadyPiece { id: "{number}", soonest } }

fn ids(recent: Recent) -> Text { recent.pieces.map(piece => piece.id).join(" ") }

test "the last 20 pieces are kept, and each counts once" {
  var recent = Recent {}
  for number in 1..=20 { recent.add(ready(number)) }
  for _ in 0..3 { recent.add(ready(2)) }
  expect ids(recent) == "1 3 4 5 6 7 8 9 10 11 12 13 14 15 16 17 18 19 20 2"

  for number in [21, 22] { recent.add(ready(number)) }
  expect ids(recent) == "4 5 6 7 8 9 10 11 12 13 14 15 16 17 18 19 20 2 21 22"
}

test "revising a piece neither adds it nor makes it more recent" {
  var recent = Recent {}
  for number in [1, 2] { recent.add(ready(number)) }
  for number in [1, 3] { recent.revise(ready(number, soonest: 500)) }
  expect recent.pieces == [ready(1, soonest: 500), ready(2)]
}
