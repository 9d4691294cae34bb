import ./characters { chars_with }

test "no letter in Unicode becomes another in upper or lower case" {
  for c in chars_with("Cased") {
    for other in [unicode.upper("{c}"), unicode.lower("{c}")] {
      expect letters(key(other)) == letters(key("{c}"))
    }
  }
}

test "no punctuation, space or invisible character in Unicode counts as a letter" {
  for c in chars_with(each("Punctuation", "White_Space", "Default_Ignorable_Code_Point")) {
    expect letters(key("a{c}1")) == "a1"
  }
}

test "no accent in Unicode changes the letter that it's on" {
  accents = chars_with("Mn").filter(c => unicode.script(c) is :inherited | :hebrew | :arabic)

  // Greek's iota under a letter isn't an accent, since it's written out in capitals.
  expect accents.filter(c => letters(key("a{c}")) != "a") == ['\u{345}']
}
