fn first_reading(name: Str) -> (u64, Int) {
  reading = read_pieces(Names { text: name.bytes, terminator: '\n' }, 0)
  (reading.key, reading.cursor)
}

test first_reading {
  ""                   => (ended, 0)
  "Ab\ncd"             => (0x6061_0000_0000_0000, 0)
  "abcdefgh"           => (0x6061_6263_6465_6667, 8)
  "a000b0258cdef"      => (0x6031_613c_3639_6263, 11)
  "abcde2580"          => (0x6061_6263_643d_3639, 8)
  "abcdefg25"          => (0x6061_6263_6465_663b, 7)
  "abcde01234567"      => (0x6061_6263_6440_ffff, 6)
  "9999999999999999"   => (0x4523_86f2_6fc0_ffff, 16)
  "010000000000000000" => (0x4600_0000_0000_0001, 1)
}

test "codes are in the order of their bytes, and leave room for everything else" {
  is_dot_first = each(false, true)
  ranks = List.filled_by(256, a => if is_dot_first and u8(a) == '.' {
    -1
  } else {
    Int(u8(a).lower_ascii())
  })

  for a in 0..256 {
    code = code_of(u8(a), is_dot_first)
    expect 0 < code < 0xff and not marker_base + 2 <= code <= u8(length_marker)
    for b in 0..256 {
      expect (code < code_of(u8(b), is_dot_first)) == (ranks[a] < ranks[b])
    }
  }
}
