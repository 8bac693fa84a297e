part of prefix_starts

pub spec fn PrefixStart.is_of(self, text: [u8], prefix: Prefix) -> Bool {
  prefix.from + block_size <= text.size and every k in 0..min(prefix.size, block_size) {
    @bytes[k] == text[prefix.from + k]
      and @bits[k] == if @bytes[k].is_letter() and not prefix.is_folders { 0xdf } else { 0xff }
  }
}

spec fn PrefixStart.accepts(self, block: [u8]) -> Bool {
  block.size == block_size and every k in 0..block_size { (block[k] ^ @bytes[k]) & @bits[k] == 0 }
}

spec fn PrefixStart.accepts_folders(self, names: Names, block: [u8]) -> Bool {
  block.size == block_size and every k in 0..block_size {
    (names.unify(block[k]) ^ names.unify(@bytes[k])) & @bits[k] == 0
  }
}

proof fn differ_only_in_case(a: u8, b: u8) {
  require (a ^ b) & (if b.is_letter() { 0xdf } else { 0xff }) == 0
  claim a.lower_ascii() == b.lower_ascii() by bits
}

proof fn PrefixStart.match_is_alike(self, names: Names, prefix: Prefix, cursor: Int) {
  require @is_of(names.text, prefix), prefix.is_in_part(names, :pieces), prefix.size <= block_size
  require 0 <= cursor <= names.text.size - block_size,
    @accepts(names.text[cursor..cursor + block_size])
  claim are_alike(names, cursor, prefix.from, prefix.size)

  prove every at in cursor..cursor + prefix.size {
    not names.is_part_end(at - cursor + prefix.from)
      and names.byte(at).lower_ascii() == names.byte(at - cursor + prefix.from).lower_ascii()
  } by {
    differ_only_in_case(names.text[at], @bytes[at - cursor])
  }
}

proof fn no_bits_differ(a: u8, b: u8) {
  require (a ^ b) & 0xff == 0
  claim a == b by bits
}

proof fn PrefixStart.match_is_same(self, names: Names, prefix: Prefix, from: Int) {
  require @is_of(names.text, prefix), prefix.has_whole_folders(names), prefix.size <= block_size
  require 0 <= from <= names.text.size - block_size,
    @accepts_folders(names, names.text[from..from + block_size])
  claim are_same(names, from, prefix.from, prefix.size)

  prove every at in from..from + prefix.size {
    not names.is_name_end(at - from + prefix.from)
      and names.unify(names.byte(at)) == names.unify(names.byte(at - from + prefix.from))
  } by {
    no_bits_differ(names.unify(names.text[at]), names.unify(@bytes[at - from]))
  }
}
