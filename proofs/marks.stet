part of marks

// These are the lemmas of ties.stet that have the same names, for this stage.

pub proof fn reading_moves_on(names: Names, prefix: Prefix, bookmark: Bookmark) {
  require bookmark.is_in(names), allows(names, prefix)

  spec next = read_next(names, :marks, prefix, bookmark)
  claim next.bookmark.is_in(names) and next.bookmark.cursor >= bookmark.cursor
  claim reads_after(names, :marks, next) < reads_left(names, :marks, bookmark, prefix.size > 0)

  if prefix.size > 0 {
    leaps.exit_is_in_name(names.uncut(), :spelling, prefix, 0, bookmark.cursor)
  }
}

pub proof fn reading_decides(names: Names, prefix: Prefix, a: Bookmark, b: Bookmark) {
  require a.is_in(names), b.is_in(names), allows(names, prefix), tie(names, :marks, a, b)

  spec next_a = read_next(names, :marks, prefix, a)
  spec next_b = read_next(names, :marks, prefix, b)
  claim keys_decide(names, :marks, next_a, next_b)

  text_order.standing_is_the_order(names, a.start, b.start)
  if prefix.size == 0 {
    keys.spelling_keys_are_faithful(names.uncut(), a.cursor, b.cursor)
  } else {
    leaps.exits_compare(names.uncut(), :spelling, prefix, 0, a.cursor, b.cursor)
  }
}
