// A worker can get from any arrangement to one that's accepted.
part of guide

// The page doesn't call this. It makes the guide's moves one by one, and then presses Check. The
// functions that may panic are those that add to a count, which could in theory overflow.
pub fn follow_to_the_end(edit worker: Learner) {
  claim terminates
  claim never panics except [Learner.apply, Progress.credit, Progress.miss]
  claim worker.round.is_done and worker.round.exercise == (old worker).round.exercise

  if worker.round.is_done { return }
  while next_move(worker.round) is some(move) {
    invariant not worker.round.is_done and worker.round.exercise == (old worker).round.exercise
    decreases work_left(worker.round.instruction(), worker.round.arrangement)

    spec before = worker.round
    worker.apply(:move(move))
    proof each_move_helps(before, move, worker.round.arrangement)
  }

  worker.apply(:check)
}

// A move for each wrong piece, each right one that's astray, and each that's spare or missing.
spec fn work_left(said: Instruction, pieces: [Placed]) -> Int {
  wrong_count(said, pieces)
    + astray_count(said, pieces)
    + (pieces.size - wrong_count(said, pieces) - said.fewest()).abs()
}

spec fn wrong_count(said: Instruction, pieces: [Placed]) -> Int {
  pieces.count(placed => not placed.piece.fits(said))
}

spec fn astray_count(said: Instruction, pieces: [Placed]) -> Int {
  pieces.count(placed => placed.piece.fits(said) and not placed.spot.fits(said))
}

proof fn each_move_helps(round: Round, move: Move, after: [Placed]) {
  spec said = round.instruction()
  spec before = round.arrangement
  spec taken = move.piece_at(move.from)
  spec put = move.piece_at(move.to)

  require not round.is_done and next_move(round) == move
  require is_permutation(after + taken, before + put)

  claim work_left(said, after) < work_left(said, before)

  prove after.size + taken.size == before.size + put.size
  prove wrong_count(said, after + taken) == wrong_count(said, before + put)
  prove astray_count(said, after + taken) == astray_count(said, before + put)
  prove wrong_count(said, after) + wrong_count(said, taken)
    == wrong_count(said, before) + wrong_count(said, put)
  prove astray_count(said, after) + astray_count(said, taken)
    == astray_count(said, before) + astray_count(said, put)
  prove wrong_count(said, put) == 0 and astray_count(said, put) == 0
  if wrong_count(said, before) > 0 {
    prove put.size == 0 and taken.size == 1 and wrong_count(said, taken) == 1
  } else if before.size > said.fewest() {
    prove put.size == 0 and taken.size == 1 and wrong_count(said, taken) == 0
  } else if astray_count(said, before) > 0 {
    prove put.size == 1 and taken.size == 1 and astray_count(said, taken) == 1
  } else {
    prove put.size == 1 and taken.size == 0 and before.size < said.fewest()
  }
}
