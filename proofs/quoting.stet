// Proves that a Windows command line is as long as was counted.

part of quoting

proof fn ascii_units(bytes: [u8]) {
  require every byte in bytes { byte < 128 }
  claim units(bytes) == bytes.size
  decreases bytes.size

  if not bytes.is_empty() { ascii_units(bytes[1..]) }
}

proof fn units_join(first: [u8], second: [u8]) {
  require is_utf8(first)
  claim units(first + second) == units(first) + units(second)
}

proof fn joined_units(words: [Text]) {
  require not words.is_empty()
  claim units(words.join(" ")) + 1 == words.sum(word => units(word) + 1)
  decreases words.size

  if words.size > 1 {
    earlier = words[..words.size - 1]
    joined_units(earlier)
    ascii_units(" ")
    units_join(earlier.join(" "), " ")
    units_join(earlier.join(" ") + " ", words[words.size - 1])
  }
}
