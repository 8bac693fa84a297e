test "every byte is judged by itself, wherever it is in a word" {
  neighbor = each(u8(0), '5', 'Q', 0x7f, 0x80, 0xff)
  for at in 0..8 {
    for value in 0..256 {
      var bytes = [neighbor; 8]
      bytes[at] = u8(value)
      word = bytes.load_le64(0)
      expect lower(word).le_bytes()[..] == bytes.lower_ascii()
      expect count_digits(word) == (bytes.find_where(byte => not byte.is_digit()) else 8)
      expect count_unmarked(mark_equal(word, u8(value))) == bytes.find_or_end(u8(value))
    }
  }
}

test "digits are read as their value" (number: u32, count: ByteCount) {
  digits = (number % 100_000_000).zero_pad(8)
  expect value_of(digits.bytes.load_le64(0), count) == "0{digits[..count]}".to_u64()
}

expect leading_bytes("abcdefgh".bytes.load_le64(0), 3) == 0x6162_6300_0000_0000
expect leading_bytes("abcdefgh".bytes.load_le64(0), 0) == 0
