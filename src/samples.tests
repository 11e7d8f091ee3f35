// Plants for tests, written with one letter for each part, as in "S[B]ST".
import ./plant { Kind, Part, Plant, Symbol }

// Stems are 10 cm long. The main shoot points up, and each side branch turns 90 degrees clockwise.
pub fn spelled(letters: Str) -> Plant {
  var symbols: Plant = [], angle = 0.0
  for at, letter in letters.bytes {
    if letter == '[' {
      angle += 90.0
      symbols.push(:open)
    } else if letter == ']' {
      angle -= 90.0
      symbols.push(:close)
    } else {
      kind = Kind.all.first_where(each => each.title[0] == letter) else panic("no such part")
      length = if kind is :stem { 10.0 } else { 0.0 }
      symbols.push(:part(Part { kind, length, angle, luck: u64(at) }))
    }
  }

  symbols
}

pub fn spelling(symbols: [Symbol]) -> Text {
  var letters = ""
  for symbol in symbols {
    letters.add(match symbol {
      :part(part) => part.kind.title.first_bytes(1)
      :open => "["
      :close => "]"
    })
  }

  letters
}
