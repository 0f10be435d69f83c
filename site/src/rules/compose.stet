// Composes an instruction around one word, and a scene to carry it out in.
import json { Json }
import random { Rng }
import ./instruction { Instruction }
import ./progress { Progress, streak_to_learn }
import ./scene { Piece, Scene }
import ./words { Adjective, Landmark, Number, Relation, Scale, Thing, Word, has_room }

// `focus` is the word that it was built around. Nothing can make an Exercise that can't be done.
pub type Exercise {
  pub readonly instruction: Instruction,
  pub readonly scene: Scene,
  pub readonly focus: Word,
}
  claim @scene.allows(@instruction)
  claim @scene.fits_the_yard()

pub Exercise is Json

pub fn Exercise.new(instruction: Instruction, scene: Scene, focus: Word) -> Exercise {
  require scene.allows(instruction) and scene.fits_the_yard()

  Exercise { instruction, scene, focus }
}

// Builds an exercise around `focus`, which is the only word in it that may be new. If that word was
// misunderstood, the scene has what it was taken for.
pub fn compose(progress: Progress, focus: Word, edit rng: Rng) -> Exercise {
  claim every word: Word {
    if result.instruction.has(word) { progress.has_met(word) or word == result.focus }
  }

  // The scene hinges on each scored word, so it can't be done without knowing them all.
  claim every word: Word {
    if result.instruction.has(word) and word.is_scored() {
      result.scene.offers_alternative(result.instruction, word)
    }
  }

  // It's about the word that was asked for, and its decoy is the very word that it was taken for.
  spec can_be_built = progress.is_teachable() and progress.can_ask_about(focus)
  claim if can_be_built { result.focus == focus and result.instruction.has(focus) }
  claim if can_be_built and progress.record(focus).review?.taken_for is some(decoy) {
    result.scene.is_decoy(result.instruction, focus, decoy) == progress.can_tempt_with(decoy)
  }

  brief = Brief { progress, focus, decoy: progress.record(focus).review?.taken_for }
  instruction = brief.instruction(edit rng) else return first_exercise()
  Exercise { instruction, scene: brief.scene(instruction, edit rng), focus }
}

// Every instruction names a thing, so this is all that can be asked of someone who knows none.
fn first_exercise() -> Exercise {
  stock: List<Piece> = [
    Piece { thing: :bucket, scale: :greater },
    Piece { thing: :pipe, scale: :greater },
  ]

  Exercise {
    instruction: Instruction { thing: :pipe },
    scene: Scene { stock, landmarks: [] },
    focus: :thing(:pipe),
  }
}

// What an exercise is made from. `decoy` is what the learner last took the focus to mean.
type Brief { progress: Progress, focus: Word, decoy: Word? }
  claim @decoy == @progress.record(@focus).review?.taken_for

// Whether the instruction may use this word. The focus shuts out the other words of its kind.
fn Brief.may_use(self, word: Word) -> Bool {
  if word.is_scored() and word.kind() == @focus.kind() { return word == @focus }
  word == @focus or @progress.has_met(word)
}

// Whether the focus was taken for a word that a scene can offer without bringing in a new one.
spec fn Brief.has_usable_decoy(self) -> Bool {
  @progress.is_teachable()
    and @progress.has_met(@focus)
    and @decoy is some(decoy)
    and @focus.can_be_taken_for(decoy)
    and @progress.can_tempt_with(decoy)
}

// Picks one of the options whose word may be used. It favors words that aren't learned yet.
fn Brief.choose<T: Copy>(self, options: [T], word_of: fn(T) -> Word, edit rng: Rng) -> T? {
  claim if result is some(option) { options.has(option) and @may_use(word_of(option)) }
  claim if result is none { options.all(option => not @may_use(word_of(option))) }

  usable = options.filter(option => @may_use(word_of(option)))
  unlearned = usable.filter(option => @progress.record(word_of(option)).streak < streak_to_learn)
  pick(if not unlearned.is_empty() and rng.chance(0.75) { unlearned } else { usable }, edit rng)
}

fn pick<T: Copy>(options: [T], edit rng: Rng) -> T? {
  claim if result is some(option) { options.has(option) } else { options.is_empty() }

  if options.is_empty() { none } else { options[rng.below(options.size)] }
}

fn Brief.instruction(self, edit rng: Rng) -> Instruction? {
  claim if result is some(said) {
    said.makes_sense() and every word: Word {
      if said.has(word) { @may_use(word) }
    }
  }

  claim if result is some(said) and said.landmark is some(named) { can_take(named, said.relation) }
  claim if @progress.is_teachable() and @progress.can_ask_about(@focus) {
    result is some(said) and said.has(@focus)
  }

  claim if result is some(said) and @has_usable_decoy() and @decoy is some(decoy) {
    can_be_staged(said.swap_in(decoy))
  }

  things =
    Thing.all.filter(thing => if @focus is :size(size) { size.shape == thing.shape } else { true })
  thing = try @choose(things, it => :thing(it), edit rng)
  relation = @choose(Relation.all.filter(it => @suits_focus(it)), it => :relation(it), edit rng)
  landmark = @landmark(relation, edit rng)
  has_place = relation is not none and landmark is not none
  prove if @has_usable_decoy() { @progress.can_ask_about(@focus) }
  proof if @progress.is_teachable() and @progress.can_ask_about(@focus) {
    prove if @focus is :relation(wanted) { relation == wanted }
    prove if @focus is :put { relation is not none }
    prove if relation is some(chosen) { @progress.can_ask_about(:relation(chosen)) }
    prove if @focus is :relation(_) | :put { has_place }
    prove if @focus is :landmark(wanted) { landmark == wanted }
    prove if @focus is :the { landmark is not none }
    prove if relation is not none { has_place }
  }

  Instruction {
    says_put: has_place and @may_use(:put),
    number: @choose(Number.all, it => :number(it), edit rng),
    size: @size(thing, edit rng),
    thing,
    relation: if has_place { relation } else { none },
    says_the: landmark is not none and @may_use(:the),
    landmark,
  }
}

// Some instructions leave the size open. One has to, if the size would give the thing away.
fn Brief.size(self, thing: Thing, edit rng: Rng) -> Adjective? {
  claim if result is some(size) { size.shape == thing.shape and @may_use(:size(size)) }
  claim if @decoy is some(:thing(decoy)) and decoy.shape != thing.shape {
    result is none
  } else if @focus is :size(size) and size.shape == thing.shape {
    result == size
  }

  if @decoy is some(:thing(decoy)) and decoy.shape != thing.shape { return none }
  if @focus is not :size(_) and rng.chance(0.2) { return none }
  @choose(Adjective.all.filter(size => size.shape == thing.shape), it => :size(it), edit rng)
}

// In a scene about a landmark, the relation has to be possible there and at its decoy.
fn Brief.suits_focus(self, relation: Relation) -> Bool {
  :landmark(landmark) = @focus else return true
  has_room(landmark, relation)
    and if @decoy is some(:landmark(decoy)) { has_room(decoy, relation) } else { true }
}

// In a scene about a relation, the landmark should have room for its decoy too.
fn Brief.landmark(self, relation: Relation?, edit rng: Rng) -> Landmark? {
  claim if result is some(named) { can_take(named, relation) and @may_use(:landmark(named)) }
  claim every landmark: Landmark {
    if can_take(landmark, relation) and @may_use(:landmark(landmark)) {
      result is some(named)
        and if @decoy is some(:relation(decoy)) and has_room(landmark, decoy) {
          has_room(named, decoy)
        }
    }
  }

  roomy = Landmark.all.filter(landmark => can_take(landmark, relation))
  if @decoy is some(:relation(decoy)) {
    tempting = roomy.filter(landmark => has_room(landmark, decoy))
    if @choose(tempting, it => :landmark(it), edit rng) is some(landmark) { return landmark }
  }

  @choose(roomy, it => :landmark(it), edit rng)
}

fn can_take(landmark: Landmark, relation: Relation?) -> Bool {
  has_room(landmark, relation else :in_front_of)
}

// Whether some scene would allow the instruction.
spec fn can_be_staged(said: Instruction) -> Bool {
  said.makes_sense() and if said.landmark is some(named) { can_take(named, said.relation) }
}

fn Brief.scene(self, instruction: Instruction, edit rng: Rng) -> Scene {
  proved require instruction.makes_sense()
  proved require if instruction.landmark is some(named) { can_take(named, instruction.relation) }
  claim result.allows(instruction)
  claim every word: Word {
    if instruction.has(word) and word.is_scored() { result.offers_alternative(instruction, word) }
  }

  claim if @decoy is some(decoy) and instruction.has(@focus) and @focus.can_be_taken_for(decoy) {
    if can_be_staged(instruction.swap_in(decoy)) { result.allows(instruction.swap_in(decoy)) }
  }

  other_thing = @other_thing(instruction, edit rng)
  var scene = Scene { stock: stock_of(instruction.thing, other_thing, edit rng), landmarks: [] }
  if instruction.landmark is some(named) {
    other = @other_landmark(named, instruction.relation, edit rng)
    scene.landmarks = if rng.chance(0.5) { [named, other] } else { [other, named] }
    prove scene.is_decoy(instruction, :landmark(named), :landmark(other))
  }

  // The other thing is the decoy for the thing, as the other landmark is for the landmark.
  prove scene.is_decoy(instruction, :thing(instruction.thing), :thing(other_thing))
  proof other_decoys(scene, instruction)
  scene
}

// A number, a size or a relation has a decoy wherever the thing is stocked in both sizes.
proof fn other_decoys(scene: Scene, instruction: Instruction) {
  require scene.allows(instruction)
  require every scale: Scale { scene.stock.has(Piece { thing: instruction.thing, scale }) }
  claim every word: Word {
    if instruction.has(word) and word.kind() is :number | :size | :relation {
      scene.offers_alternative(instruction, word)
    }
  }
}

// The store has two things, each in both sizes, so that no pile stands out as the answer.
fn stock_of(wanted: Thing, other: Thing, edit rng: Rng) -> List<Piece> {
  claim every scale: Scale {
    result.has(Piece { thing: wanted, scale }) and result.has(Piece { thing: other, scale })
  }

  (first, second) = if rng.chance(0.5) { (wanted, other) } else { (other, wanted) }
  (left, right): (Scale, Scale) = if rng.chance(0.5) {
    (:lesser, :greater)
  } else {
    (:greater, :lesser)
  }

  [
    Piece { thing: first, scale: left }, Piece { thing: first, scale: right },
    Piece { thing: second, scale: left }, Piece { thing: second, scale: right },
  ]
}

fn Brief.other_thing(self, instruction: Instruction, edit rng: Rng) -> Thing {
  claim result != instruction.thing and instruction.swap_in(:thing(result)).makes_sense()
  claim if @decoy is some(:thing(decoy))
      and decoy != instruction.thing
      and instruction.swap_in(:thing(decoy)).makes_sense() {
    result == decoy
  }

  others = Thing.all.filter(thing => {
    thing != instruction.thing and instruction.swap_in(:thing(thing)).makes_sense()
  })

  if @decoy is some(:thing(decoy)) and others.has(decoy) { return decoy }
  @familiar(others, it => :thing(it), edit rng) else panic("each shape has several things")
}

fn Brief.other_landmark(self, named: Landmark, relation: Relation?, edit rng: Rng) -> Landmark {
  claim result != named and can_take(result, relation)
  claim if @decoy is some(:landmark(decoy)) and decoy != named and can_take(decoy, relation) {
    result == decoy
  }

  others = Landmark.all.filter(landmark => landmark != named and can_take(landmark, relation))
  if @decoy is some(:landmark(decoy)) and others.has(decoy) { return decoy }
  @familiar(others, it => :landmark(it), edit rng) else panic("each relation suits two landmarks")
}

// Picks an option whose word the learner has met, if there is one, since that's more tempting.
fn Brief.familiar<T: Copy>(self, options: [T], word_of: fn(T) -> Word, edit rng: Rng) -> T? {
  claim if result is some(option) { options.has(option) }

  met = options.filter(option => @progress.has_met(word_of(option)))
  pick(if met.is_empty() { options } else { met }, edit rng)
}
