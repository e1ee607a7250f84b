// Why a label has the word "half" only where one of its terms begins with it. Nothing here runs.
part of naming

// No other word has an "l" after an "a", or begins with one. So however they're put together, they
// can't spell "half".
spec fn lacks_half(text: [u8]) -> Bool {
  every at in 0..text.size {
    if text[at] == 'l' { at > 0 and text[at - 1] != 'a' }
  }
}

proof fn half_survives_joining(words: [[u8]]) {
  require every word in words { word.starts_with("half") or lacks_half(word) }
  decreases words.size

  spec joined = words.join("'s ")
  claim if any word in words { word.starts_with("half") } {
    joined.contains("half")
  } else {
    lacks_half(joined) and not joined.contains("half")
  }

  if words.size > 1 { half_survives_joining(words[..words.size - 1]) }
}
