// Why a label has the word "half" only where one of its terms begins with it. Nothing here runs.
part of naming

// No other word has an "l" after an "a", or begins with one. So however they're put together, they
// can't spell "half".
spec fn lacks_half(text: [u8]) -> Bool {
  every at in 0..text.size {
    if text[at] == 'l' { at > 0 and text[at - 1] != 'a' }
  }
}

proof fn half_survives_joining(words: [[u8]]) {
  require every word in words { word.starts_with("half") or lacks_half(word) }
  decreases words.size

  spec joined = words.join("'s ")
  claim if any word in words { word.starts_with("half") } {
    joined.contains("half")
  } else {
    lacks_half(joined) and not joined.contains("half")
  }

  if words.size > 1 {
    earlier = words[..words.size - 1].join("'s ")
    half_survives_joining(words[..words.size - 1])
    prove if words[words.size - 1].starts_with("half") {
      appears_at(joined, "half", earlier.size + 3)
    }

    prove every at in 0..earlier.size + 1 {
      if appears_at(earlier, "half", at) { appears_at(joined, "half", at) }
    }
  }

  prove if words.size == 1 and words[0].starts_with("half") { appears_at(joined, "half", 0) }
}
