// How large a vine may grow. Its memory goes on parts and on brackets, so both are limited.
import ./plant { Symbol }
import ./tidying { tidied }

pub type PartLimit = Int where it >= 1

// Tidying drops the brackets that have no part inside, so those aren't counted.
pub spec fn is_within(symbols: [Symbol], max_parts: Int) -> Bool {
  symbols.count(symbol => symbol is :part(_)) <= max_parts
    and tidied(symbols, symbols.size).count(symbol => symbol is :open) <= 2 * max_parts
}
