// Decides which ways of typing count as the same. Members write in different programs, which curl
// quotation marks and slip in characters that nobody sees.
import text_search
import unicode

// What may close a sentence without changing what it says. A question mark does change it.
const closing = ascii_set(" .,;:!")

// Unicode lists some accents, and apostrophes such as ʻ, among its letters, but lists them here
// too.
const diacritics = ranges_of("Diacritic")

pub fn single_spaced(text: Str) -> Text { unicode.words(text).join(" ") }

// Leaves out soft hyphens, byte-order marks, direction marks and the like.
pub fn visible(text: Str) -> Text {
  var shown = ""
  for c in text.chars {
    if not unicode.is_default_ignorable(c) { shown.push_char(c) }
  }

  shown
}

pub fn looks_blank(text: Str) -> Bool {
  claim if text.is_empty() { result }

  text.chars.all(c => c.is_space() or unicode.is_default_ignorable(c))
}

// Two marks have the same words if they have the same key. Punctuation inside a sentence
// counts, since 1.5 isn't 15.
pub fn key(words: Str) -> Text {
  var plain = ""
  for c in visible(words).chars {
    match c {
      '‘' | '’' => plain.push('\'')
      '“' | '”' | '«' | '»' => plain.push('"')
      '\u{2010}'..='\u{2015}' | '−' => plain.push('-')  // Hyphens, dashes and the minus sign.
      '…' => plain.add("...")
      '。' => plain.push('.')
      else => plain.push_char(c)
    }
  }

  unicode.name_key(single_spaced(plain).trim_end_chars(closing))
}

// Just the letters and digits, in order, without case, accents or the dot on an i.
pub fn letters(words: Str) -> Text {
  var found = ""
  for c in unicode.nfc(text_search.fold(unicode.nfkd(words))).chars {
    if is_letter_or_digit(c) and not is_in(diacritics, c) { found.push_char(c) }
  }

  found
}

// A vowel sign is a letter in Hindi or Thai, but not in Arabic, where it's usually left out.
fn is_letter_or_digit(c: Char) -> Bool {
  match unicode.category(c) {
    :decimal_number | :letter_number | :other_number => true
    :nonspacing_mark | :spacing_mark => unicode.script(c) is not (:inherited | :arabic)
    else => unicode.is_letter(c)
  }
}

fn ranges_of(property: Str) -> List<Int> {
  unicode.property_ranges(property) else panic("Unicode has that property")
}

// `ranges` has the first and last code point of each range, in order.
fn is_in(ranges: [Int], c: Char) -> Bool {
  at = ranges.partition_point(bound => bound < Int(c))
  at % 2 == 1 or ranges.get(at) == Int(c)
}

// What a quoted line may have before its text: > signs, and any blank or invisible characters.
pub fn fits_margin(c: Char) -> Bool {
  c == '>'
    or c.is_space()
    or unicode.is_default_ignorable(c)
    or unicode.category(c) is :control | :format
}

// A quotation has its original's words if they have the same key here. Wrapping it afresh may break
// a line after a hyphen, or move a > to the start of a line, where it's lost in the margin.
pub fn unwrapped_key(words: Str) -> Text {
  key(unicode.split_where(words, c => fits_margin(c)).join(""))
}

// Claims use the next three in place of `key`, `letters` and `unwrapped_key`. Those build a text,
// so they could run out of memory, and a proof knows nothing about a call that doesn't return.
// These always have a value, which is the call's result, or none if it wouldn't return. No agenda
// rests on a none, since the program makes the same calls, and would have stopped there.
pub spec fn key_of(words: Text) -> Text? {
  if not (key(words) returns _) { return none }
  key(words)
}

// This starts from the key, so the same words have the same letters.
pub spec fn letters_of(words: Text) -> Text? {
  plain = try key_of(words)
  if not (letters(plain) returns _) { return none }
  letters(plain)
}

pub spec fn unwrapped_key_of(words: Text) -> Text? {
  if not (unwrapped_key(words) returns _) { return none }
  unwrapped_key(words)
}
