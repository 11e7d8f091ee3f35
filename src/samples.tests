// Small plants for tests, and scenes to put them in. A plant is spelled with one letter for each
// part, as in "S[B]ST".
import random { Rng }
import ./formula { Scene }
import ./plant { Kind, Part, Plant, Symbol }
import ./survey { Survey }
import ./trellis { Trellis }

// Stems are 10 cm long. The main shoot points up, and each side branch turns 90 degrees clockwise.
pub fn spelled(letters: Str) -> Plant {
  var symbols: Plant = [], angle = 0.0
  for at, letter in letters.bytes {
    if letter == '[' {
      angle += 90.0
      symbols.push(:open)
    } else if letter == ']' {
      angle -= 90.0
      symbols.push(:close)
    } else {
      kind = Kind.all.first_where(each => each.title[0] == letter) else panic("no such part")
      length = if kind is :stem { 10.0 } else { 0.0 }
      symbols.push(:part(Part { kind, length, angle, luck: u64(at) }))
    }
  }

  symbols
}

pub fn spelling(symbols: [Symbol]) -> Text {
  var letters = ""
  for symbol in symbols {
    letters.add(match symbol {
      :part(part) => part.kind.title.first_bytes(1)
      :open => "["
      :close => "]"
    })
  }

  letters
}

pub fn scene_of(vine: Survey, width: F64 = 9.0, height: F64 = 9.0, week: Int = 1) -> Scene {
  Scene { survey: vine, trellis: Trellis { width, height }, week }
}

pub fn pick<T: Copy>(choices: [T], edit dice: Rng) -> T { choices[dice.below(choices.size)] }

// A plant of up to 30 parts of every kind, which point every way.
pub fn tangle(edit dice: Rng) -> Plant {
  var symbols: Plant = [], depth = 0
  for _ in 0..dice.below(31) {
    if dice.chance(0.3) {
      depth += 1
      symbols.push(:open)
    }

    kind = if dice.chance(0.5) { Kind.stem } else { pick(Kind.all, edit dice) }
    length = if kind is :stem { 20.0 * dice.float() } else { 0.0 }
    symbols.push(:part(Part { kind, length, angle: F64(dice.between(-130, 130)) }))
    while depth > 0 and dice.chance(0.3) {
      depth -= 1
      symbols.push(:close)
    }
  }

  symbols.grow_by(depth, :close)
  symbols
}
