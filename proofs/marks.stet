part of marks

// These are the lemmas of ties.stet that have the same names, for this stage.

pub proof fn reading_moves_on(names: Names, prefix: Prefix, bookmark: Bookmark) {
  require bookmark.is_in(names), allows(names, prefix)

  spec next = read_next(names, :marks, prefix, bookmark)
  claim next.bookmark.is_in(names) and next.bookmark.cursor >= bookmark.cursor
  claim reads_after(names, :marks, next) < reads_left(names, :marks, bookmark, prefix.size > 0)

  names.uncut_is_one_part(bookmark.cursor)
  unfold ties.next_reading(names, :marks, prefix, bookmark)
  unfold reads_after(names, :marks, next)
  if prefix.size == 0 {
    keys.byte_keys_make_progress(names.uncut(), :spelling, bookmark.cursor)
  } else {
    found = exit(names, prefix, bookmark.cursor)
    leaps.exit_is_in_name(names.uncut(), :spelling, prefix, 0, bookmark.cursor)
    if next.key != ended_rank {
      leaps.rank_keeps_the_stage(names, :marks, prefix, found, next.key)
    }
  }
}

pub proof fn reading_decides(names: Names, prefix: Prefix, a: Bookmark, b: Bookmark) {
  require a.is_in(names), b.is_in(names), allows(names, prefix), tie(names, :marks, a, b)

  spec next_a = read_next(names, :marks, prefix, a)
  spec next_b = read_next(names, :marks, prefix, b)
  claim keys_decide(names, :marks, next_a, next_b)

  text_order.standing_is_the_order(names, a.start, b.start)
  unfold ties.next_reading(names, :marks, prefix, a)
  unfold ties.next_reading(names, :marks, prefix, b)
  if prefix.size == 0 {
    keys.spelling_keys_are_faithful(names.uncut(), a.cursor, b.cursor)
  } else {
    leaps.exit_is_in_name(names.uncut(), :spelling, prefix, 0, a.cursor)
    leaps.exit_is_in_name(names.uncut(), :spelling, prefix, 0, b.cursor)
    leaps.exits_compare(names.uncut(), :spelling, prefix, 0, a.cursor, b.cursor)
  }
}
