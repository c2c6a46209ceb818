// Proves that a Windows command line is as long as was counted.

part of quoting

// Bytes that are neither quotes nor backslashes add no escapes.
proof fn ordinary_bytes(before: [u8], more: [u8]) {
  require not more.is_empty(), every byte in more { byte != '"' and byte != '\\' }
  claim escapes_in(before + more) == escapes_in(before) and final_backslashes(before + more) == 0
  decreases more.size

  prove (before + more)[..before.size + more.size - 1] == before + more[..more.size - 1]

  if more.size > 1 { ordinary_bytes(before, more[..more.size - 1]) }
}

proof fn ascii_units(bytes: [u8]) {
  require every byte in bytes { byte < 128 }
  claim units(bytes) == bytes.size
  decreases bytes.size

  unfold utf16_of_utf8(bytes)
  if not bytes.is_empty() { ascii_units(bytes[1..]) }
}

proof fn units_join(first: [u8], second: [u8]) {
  require is_utf8(first)
  claim units(first + second) == units(first) + units(second)

  utf16_join(first, second)
}

proof fn joined_units(words: [Text]) {
  require not words.is_empty()
  claim units(words.join(" ")) + 1 == words.sum(word => units(word) + 1)
  decreases words.size

  if words.size > 1 {
    earlier = words[..words.size - 1]
    joined_units(earlier)
    ascii_units(" ")
    units_join(earlier.join(" "), " ")
    units_join(earlier.join(" ") + " ", words[words.size - 1])
  }
}
