test "every byte is judged by itself, wherever it is in a word" {
  neighbor = each(u8(0), '5', 'Q', 0x7f, 0x80, 0xff)
  for at in 0..8 {
    for value in 0..256 {
      var bytes = [neighbor; 8]
      bytes[at] = u8(value)
      word = bytes.load_le64(0)
      expect count_digits(word) == (bytes.find_where(byte => not byte.is_digit()) else 8)
      expect count_unflagged(flag_equal(word, u8(value))) == bytes.find_or_end(u8(value))
    }
  }
}

expect leading_bytes("abcdefgh".bytes.load_le64(0), 3) == 0x6162_6300_0000_0000
expect leading_bytes("abcdefgh".bytes.load_le64(0), 0) == 0
