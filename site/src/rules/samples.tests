// Values that the tests of several modules share.
import ./instruction { Instruction }

// "Put two short pipes behind the mixer"
pub const two_short_pipes = Instruction {
  says_put: true,
  number: :two,
  size: :short,
  thing: :pipe,
  relation: :behind,
  says_the: true,
  landmark: :mixer,
}
