// The lines about mistakes that the tests of several subjects expect.

// The line for a mark that has the words of `other`, and shares `target` with it.
pub fn nearly(mark: Str, other: Str, target: Str) -> Text {
  "{mark} has the same words as {other}, and both are against {target}; "
    + "repeat its links exactly, or reword it"
}

// The same, for a mark that only has the letters and digits of `other`.
pub fn respelled(mark: Str, other: Str, target: Str) -> Text {
  "{mark} has the same letters and digits as {other}, and both are against {target}; "
    + "copy the words exactly or reword them"
}

// The line for a proposal that would become one statement with `other`.
pub fn merging(mark: Str, other: Str) -> Text {
  "{mark} would become one proposal with {other}; use one name, or reword one"
}
