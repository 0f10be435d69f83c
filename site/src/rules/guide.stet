// Leads a learner who is stuck to a right answer, one move at a time.
import ./instruction { Instruction }
import ./judge
import ./learner { Learner }
import ./progress { Progress }
import ./round { Move, Round }
import ./scene { Placed }

part proofs/reach

// The move to make next, or none once the arrangement is right.
pub fn next_move(round: Round) -> Move? {
  claim (result is none) == judge.accepts(round.instruction(), round.arrangement)
  claim if not round.is_done and result is some(move) { round.permits(move) }

  instruction = round.instruction()
  if judge.accepts(instruction, round.arrangement) { return none }
  (arrangement, wanted) = (round.arrangement, judge.solution(instruction, round.scene())[0])
  if arrangement.first_where(placed => not placed.piece.fits(instruction)) is some(wrong) {
    return Move { piece: wrong.piece, from: wrong.spot, to: none }
  }

  // From here on, every piece in the yard is of the right kind.
  astray = arrangement.first_where(placed => not placed.spot.fits(instruction))
  if arrangement.size > instruction.fewest() {
    spare = astray else arrangement[0]
    return Move { piece: spare.piece, from: spare.spot, to: none }
  }

  Move { piece: astray?.piece else wanted.piece, from: astray?.spot, to: wanted.spot }
}
