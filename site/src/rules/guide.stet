// Leads a learner who is stuck to a right answer, one move at a time.
import ./judge
import ./round { Move, Round }

// The move to make next, or none once the arrangement is right.
pub fn next_move(round: Round) -> Move? {
  claim (result is none) == judge.accepts(round.instruction(), round.arrangement)

  instruction = round.instruction()
  if judge.accepts(instruction, round.arrangement) { return none }
  wrong = round.arrangement.first_where(placed => {
    not placed.piece.fits(instruction) or not placed.spot.fits(instruction)
  })

  if (wrong else round.arrangement.get(instruction.fewest())) is some(unwanted) {
    return Move { piece: unwanted.piece, from: unwanted.spot, to: none }
  }

  wanted = judge.solution(instruction, round.scene())[0]
  Move { piece: wanted.piece, from: none, to: wanted.spot }
}
