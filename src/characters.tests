// The characters that have a Unicode property, for tests of spelling and spacing.
import random
import unicode

// Each run of them, as its first and last code point.
fn runs_with(property: Str) -> List<(Int, Int)> {
  bounds = unicode.property_ranges(property) else panic("Unicode has that property")
  List.filled_by(bounds.size / 2, at => (bounds[2 * at], bounds[2 * at + 1]))
}

fn char_at(code: Int) -> Char {
  Char.of(u32(code)) else panic("no surrogate has that property")
}

pub fn chars_with(property: Str) -> List<Char> {
  runs_with(property)
    .flat_map(((first, last)) => { List.filled_by(last - first + 1, at => char_at(first + at)) })
}

// Each run is as likely as any other, so that a few long ones don't crowd out the rest.
pub fn draw_char(property: Str, edit generator: random.Rng) -> Char {
  runs = runs_with(property)
  (first, last) = runs[generator.below(runs.size)]
  char_at(first + generator.below(last - first + 1))
}
