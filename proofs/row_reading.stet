part of row_reading

spec fn whole_rows(count: Int) -> Int { (count + 7) / 8 * 8 }

spec fn are_same_from<T: Exact>(now: [T], before: [T], from: Int) -> Bool {
  now.size == before.size and every at in max(from, 0)..now.size { identical(now[at], before[at]) }
}

spec fn suits_rows(source: Source, prefix: Prefix) -> Bool {
  prefix.suits(source.names, :pieces)
    and prefix.size <= block_size
    and prefix.from <= last_cursor(source, prefix)
}

spec fn is_read_unless(
  source: Source,
  is_hard: Bool,
  prefix: Prefix,
  before: Int,
  key: u64,
  place: Int,
) -> Bool {
  if is_hard { place == before } else { has_read(source, :pieces, prefix, before, key, place) }
}

spec fn snippet_at(snippets: [u8], number: Int) -> [u8] {
  require 0 <= number, snippet_size * number + snippet_size <= snippets.size

  snippets[snippet_size * number..snippet_size * number + snippet_size]
}

spec fn has_prefix(names: Names, prefix: Prefix, bookmark: Bookmark) -> Bool {
  if not prefix.is_folders {
    return are_alike(names, bookmark.cursor, prefix.from, prefix.size)
  }

  at = bookmark.cursor - prefix.behind
  (at == bookmark.start or (at > bookmark.start and names.is_mark(at - 1)))
    and are_same(names, at, prefix.from, prefix.size)
}

// The name has the prefix and `bytes` follow it, unless the name is to be read singly.
spec fn has_snippet(
  source: Source,
  prefix: Prefix,
  place: Int,
  is_stray: Bool,
  bytes: [u8],
) -> Bool {
  opaque

  cursor = source.bookmark(place).cursor
  is_stray
    or cursor > last_cursor(source, prefix)
    or (has_prefix(source.names, prefix, source.bookmark(place))
      and piece_rows.is_snippet(source.names, cursor + prefix.size - prefix.behind, bytes))
}

proof fn adds_snippet(
  source: Source,
  prefix: Prefix,
  places: [Int],
  earlier: [u8],
  snippets: [u8],
  earlier_strays: u64,
  strays: u64,
  next: Int,
) {
  require 0 <= next < batch_size,
    places.size > next,
    earlier.size == snippets.size == batch_size * snippet_size
  require every i in 0..next {
    has_snippet(source, prefix, places[i], has_bit(earlier_strays, i), snippet_at(earlier, i))
  }

  require every i in 0..next { has_bit(strays, i) == has_bit(earlier_strays, i) }
  require snippets[..snippet_size * next] == earlier[..snippet_size * next]

  spec cursor = source.bookmark(places[next]).cursor

  require has_bit(strays, next)
    or cursor > last_cursor(source, prefix)
    or (has_prefix(source.names, prefix, source.bookmark(places[next]))
      and piece_rows.is_snippet(
        source.names,
        cursor + prefix.size - prefix.behind,
        snippet_at(snippets, next),
      ))

  claim every i in 0..next + 1 {
    has_snippet(source, prefix, places[i], has_bit(strays, i), snippet_at(snippets, i))
  }
}

proof fn snippet_is_read(
  source: Source,
  prefix: Prefix,
  place: Int,
  bytes: [u8],
  key: u64,
  size: Int,
) {
  spec bookmark = source.bookmark(place)
  spec moved = Bookmark {
    start: bookmark.start,
    cursor: bookmark.cursor + prefix.size - prefix.behind + size,
  }

  require source.can_advance(place),
    suits_rows(source, prefix),
    bookmark.cursor <= last_cursor(source, prefix)
  require has_snippet(source, prefix, place, false, bytes),
    piece_rows.is_plain_reading(source.names, bytes, key, size)

  claim read_next(source.names, :pieces, prefix, bookmark) == Keyed { bookmark: moved, key }
    and moved.is_in(source.names)

  if prefix.is_folders {
    folder_leaps.passes_if_same(source.names, prefix, bookmark)
  } else {
    leaps.passes_if_alike(source.names, prefix, 0, bookmark.cursor)
  }

  ties.reading_moves_on(source.names, :pieces, prefix, bookmark)
}

proof fn clears_first_bit(bits: u64) {
  require bits != 0
  claim has_bit(bits, bits.trailing_zeros()) and bits & (bits - 1) < bits by bits
  claim every k in 0..64 {
    has_bit(bits & (bits - 1), k) == (has_bit(bits, k) and k != bits.trailing_zeros())
  } by bits
}

proof fn row_bits(bits: u64, at: Int) {
  require 0 <= at <= 56
  claim every k in 0..8 { has_bit(u8.wrap(bits >> at), k) == has_bit(bits, at + k) } by bits
}

proof fn adds_row_bits(bits: u64, row: u8, at: Int) {
  require 0 <= at <= 56
  claim every k in 0..64 {
    has_bit(bits | (u64(row) << at), k)
      == (has_bit(bits, k) or (at <= k < at + 8 and has_bit(row, k - at)))
  } by bits
}

proof fn keeps_first_bits(bits: u64, count: Int) {
  require 0 < count <= 64
  claim every k in 0..64 {
    has_bit(bits & (u64.max_value() >> (64 - count)), k) == (k < count and has_bit(bits, k))
  } by bits
}
