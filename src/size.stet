// How large a vine may grow. Its memory goes on parts and on brackets, so both are limited.
import ./brackets { depth, is_balanced }
import ./plant { Symbol }
import ./tidying { tidied }

pub type PartLimit = Int where it >= 1

pub const default_max_parts = 1_000_000

// Twice the largest limit on parts is more than an Int can hold.
fn max_branches(max_parts: PartLimit) -> i128 { 2 * i128(max_parts) }

pub type TooMany = parts | side_branches

pub fn TooMany.message(self, max_parts: PartLimit) -> Text {
  (things, limit, source) = match self {
    :parts => ("parts", max_parts, "--max-parts")
    // A count has passed this limit, so it fits.
    :side_branches => ("side branches", Int(max_branches(max_parts)), "twice --max-parts")
  }

  "the vine has more {things} than the limit of {limit.with_commas()} ({source} {max_parts})"
}

// Tidying drops the brackets that have no part inside, so those aren't counted.
pub spec fn fits_the_limits(symbols: [Symbol], max_parts: Int) -> Bool {
  symbols.count(symbol => symbol is :part(_)) <= max_parts
    and tidied(symbols, symbols.size).count(symbol => symbol is :open) <= 2 * max_parts
}

// How many `[` come after the last of any other symbol.
spec fn opens_at_end(symbols: [Symbol]) -> Int {
  claim result >= 0

  if symbols.last() is some(:open) { opens_at_end(symbols[..symbols.size - 1]) + 1 } else { 0 }
}

// Measures a plant from its root as it's made, so that one that's too large needn't be finished.
pub type Tally {
  parts: Int = 0,
  branches: Int = 0,
  unfilled: Int = 0,  // open branches, which don't count until they have a part
  pub readonly seen: ProofOnly<List<Symbol>> = proof_only([]),
}
  claim @parts == @seen.count(symbol => symbol is :part(_))
  claim @branches + @unfilled == tidied(@seen, @seen.size).count(symbol => symbol is :open)
  claim @unfilled == opens_at_end(tidied(@seen, @seen.size))
  claim if depth(@seen) is some(open) { @unfilled <= open }

pub fn Tally.new() -> Tally {
  claim result.seen.size == 0

  Tally {}
}

// Counts the plant's next symbols, and fails if it's now over a limit.
pub fn Tally.add(edit self, symbols: [Symbol], max_parts: PartLimit) {
  claim identical(@seen, old @seen + symbols)
  claim if is_balanced(@seen) { succeeds == fits_the_limits(@seen, max_parts) }

  for symbol in symbols { @count(symbol) }

  if @parts > max_parts { fail TooMany.parts }
  if i128(@branches) > max_branches(max_parts) { fail TooMany.side_branches }
}

fn Tally.count(edit self, symbol: Symbol) {
  claim identical(@seen, old @seen + [symbol])

  @seen = proof_only(@seen + [symbol])
  match symbol {
    :open => @unfilled += 1
    :close => if @unfilled > 0 { @unfilled -= 1 }
    :part(_) => {
      @parts += 1
      @branches += replace(edit @unfilled, 0)
    }
  }
}
