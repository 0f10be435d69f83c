import ./progress { Progress }
import ./scene { Spot }
import ./words { course }

test "the guide leads from any muddle to a right answer" (
  seed: u16,
  met: u8,
  muddle: List<(u8, Spot)>,
) {
  var progress = Progress()
  for word in course[..Int(met) % course.size] { progress.meet(word) }
  var played = round.deal(edit progress, none, seed, true)
  for (pile, spot) in muddle {
    played.move(Move { piece: played.scene().stock[pile % 4], from: none, to: spot })
  }

  // At worst, all 24 pieces go back to the store and five come out.
  for _ in 0..29 { played.move(next_move(played) else break) }
  played.check(edit progress)
  expect played.is_done
}

test "a right piece in a wrong place goes straight to the right one" {
  var progress = Progress()
  for word in course { progress.meet(word) }
  var played = round.deal(edit progress, none, 1, true)
  wanted = judge.solution(played.instruction(), played.scene())[0]
  elsewhere = played.scene().landmarks.first_where(it => it != played.instruction().landmark)
  astray = Spot.by(elsewhere else panic("there are two landmarks"), :left)
  played.move(Move { piece: wanted.piece, from: none, to: astray })
  expect next_move(played) == Move { piece: wanted.piece, from: astray, to: wanted.spot }
}
