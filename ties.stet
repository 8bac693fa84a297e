// What the sort knows about two names as it reads their keys. Only proofs use this.

import ./folder_leaps
import ./keys { Reading, Stage, keys_left }
import ./leaps { Prefix }
import ./marks
import ./names { Names }
import ./pieces
import ./places { Bookmark }
import ./prefix_starts { block_size }
import ./text_order { by_bytes, by_marks, by_name, by_pieces, sign, standing }

// The key that a name gets next, and its new cursor. Nothing else decides them, so the name gets
// the same ones on any core and beside any other names.
pub spec fn next_reading(
  names: Names,
  stage: Stage,
  prefix: Prefix,
  bookmark: Bookmark,
) -> Reading {
  opaque

  if not bookmark.is_in(names) or not prefix.suits(names, stage) {
    return Reading { key: 0, cursor: 0 }
  }

  if stage is :offset {
    return Reading { key: u64(bookmark.start), cursor: bookmark.cursor }
  }

  if stage is :marks { return marks.next_reading(names, prefix, bookmark.cursor) }
  if stage is not :pieces and prefix.size == 0 {
    return keys.bytes_reading(names, stage, bookmark.cursor)
  }

  found = exit(names, stage, prefix, bookmark)
  proof exit_is_in_name(names, stage, prefix, bookmark)
  if stage is :pieces and found.side == 0 and prefix.size <= block_size {
    pieces.pieces_reading(names, found.cursor)
  } else {
    Reading { key: u64(found.key(prefix)), cursor: found.cursor }
  }
}

pub spec fn exit(names: Names, stage: Stage, prefix: Prefix, bookmark: Bookmark) -> leaps.Exit {
  if prefix.is_folders {
    folder_leaps.exit(names, prefix, bookmark)
  } else {
    leaps.exit(names, stage, prefix, 0, bookmark.cursor)
  }
}

// A name's bookmark and the key that it last got.
pub spec data Keyed { bookmark: Bookmark, key: u64 }

pub spec fn read_next(names: Names, stage: Stage, prefix: Prefix, bookmark: Bookmark) -> Keyed {
  next = next_reading(names, stage, prefix, bookmark)
  Keyed { bookmark: Bookmark { start: bookmark.start, cursor: next.cursor }, key: next.key }
}

// Two names tie up to their cursors, so what follows those in this stage and later ones decides.
pub spec fn tie(names: Names, stage: Stage, a: Bookmark, b: Bookmark) -> Bool {
  opaque

  (part_a, part_b) = (a.part_start(names), b.part_start(names))
  rest = if stage is :marks | :offset { 0 } else { by_name(names, part_a, part_b) }
  if by_name(names, a.start, b.start) != rest { return false }
  (pieces_order, bytes_order) = (by_pieces(names, part_a, part_b), by_bytes(names, part_a, part_b))
  match stage {
    :pieces => pieces_order == by_pieces(names, a.cursor, b.cursor)
    :digits => pieces_order == by_pieces(names, a.cursor, b.cursor)
      and names.run(a.cursor) == names.run(b.cursor)
    :spelling => pieces_order == 0 and bytes_order == by_bytes(names, a.cursor, b.cursor)
    :marks => names.is_windows()
      and by_marks(names, a.start, b.start) == by_bytes(names.uncut(), a.cursor, b.cursor)
    :offset => by_marks(names, a.start, b.start) == 0
  }
}

// Where a name is read from once it has tied on a key.
pub spec fn resumed(names: Names, stage: Stage, key: u64, bookmark: Bookmark) -> Bookmark {
  next = stage.after(names, key) else return bookmark
  if stage.rewinds_for(next) { bookmark.rewound(names, next) } else { bookmark }
}

// Different keys give the order of their names, and equal ones leave them tied.
pub spec fn keys_decide(names: Names, stage: Stage, a: Keyed, b: Keyed) -> Bool {
  opaque

  if a.key != b.key {
    return sign(standing(names, a.bookmark.start) - standing(names, b.bookmark.start))
      == sign(Int(a.key) - Int(b.key))
  }

  next = stage.after(names, a.key) else return a.bookmark.start == b.bookmark.start
  tie(
    names,
    next,
    resumed(names, stage, a.key, a.bookmark),
    resumed(names, stage, a.key, b.bookmark),
  )
}

// A bound on the reads that a name still needs. A leap may get nowhere, but then a key follows it.
pub spec fn reads_left(names: Names, stage: Stage, bookmark: Bookmark, may_leap: Bool) -> Int {
  marks_keys = keys_left(names, :marks, 0) + 1
  later_keys = match stage {
    :pieces | :digits => names.text.size - bookmark.part_start(names) + marks_keys
    :spelling => 3 * (names.text.size - names.part_end(bookmark.cursor)) + marks_keys
    :marks | :offset => 0
  }

  2 * (keys_left(names, stage, bookmark.cursor) + later_keys) + Int(may_leap)
}

pub spec fn reads_after(names: Names, stage: Stage, keyed: Keyed) -> Int {
  opaque

  next = stage.after(names, keyed.key) else return -1
  reads_left(
    names,
    next,
    resumed(names, stage, keyed.key, keyed.bookmark),
    leaps.may_follow(keyed.key),
  )
}

pub proof fn exit_is_in_name(names: Names, stage: Stage, prefix: Prefix, bookmark: Bookmark) {
  require bookmark.is_in(names), prefix.suits(names, stage), stage is not :marks

  spec found = exit(names, stage, prefix, bookmark)
  claim bookmark.cursor <= found.cursor and bookmark.moved(found.cursor).is_in(names)
  claim found.side == 0 or 0 <= found.done < prefix.size
  claim if stage is not :offset {
    reads_left(names, stage, bookmark.moved(found.cursor), found.side == 0 and prefix.size > 0)
      <= reads_left(names, stage, bookmark, false)
  }

  if prefix.is_folders {
    folder_leaps.exit_is_in_name(names, prefix, bookmark)
  } else {
    leaps.exit_is_in_name(names, stage, prefix, 0, bookmark.cursor)
  }
}

spec fn keyed(bookmark: Bookmark, reading: Reading) -> Keyed {
  Keyed { bookmark: bookmark.moved(reading.cursor), key: reading.key }
}

proof fn key_moves_on(names: Names, stage: Stage, bookmark: Bookmark, reading: Reading) {
  require bookmark.is_in(names), keys.makes_progress(names, stage, bookmark.cursor, reading)
  claim bookmark.moved(reading.cursor).is_in(names) and reading.cursor >= bookmark.cursor
  claim reads_after(names, stage, keyed(bookmark, reading))
    < reads_left(names, stage, bookmark, false)
}

pub proof fn reading_moves_on(names: Names, stage: Stage, prefix: Prefix, bookmark: Bookmark) {
  require bookmark.is_in(names), prefix.suits(names, stage)

  spec next = read_next(names, stage, prefix, bookmark)
  claim next.bookmark.is_in(names) and next.bookmark.cursor >= bookmark.cursor
  claim reads_after(names, stage, next) < reads_left(names, stage, bookmark, prefix.size > 0)

  if stage is :marks {
    marks.reading_moves_on(names, prefix, bookmark)
    return
  }

  found = exit(names, stage, prefix, bookmark)
  exit_is_in_name(names, stage, prefix, bookmark)

  // The name gets its offset, or a key of pieces, or a leap's key, or a key of bytes.
  if stage is :offset {
    unfold reads_after(names, stage, next)
  } else if stage is :pieces and found.side == 0 and prefix.size <= block_size {
    pieces.keys_make_progress(names, found.cursor)
    key_moves_on(
      names,
      stage,
      bookmark.moved(found.cursor),
      pieces.pieces_reading(names, found.cursor),
    )
  } else if prefix.size > 0 {
    unfold reads_after(names, stage, next)
    leaps.rank_keeps_the_stage(names, stage, prefix, found, next.key)
  } else {
    keys.byte_keys_make_progress(names, stage, bookmark.cursor)
    key_moves_on(names, stage, bookmark, keys.bytes_reading(names, stage, bookmark.cursor))
  }
}

proof fn faithful_keys_decide(
  names: Names,
  stage: Stage,
  a: Bookmark,
  read_a: Reading,
  b: Bookmark,
  read_b: Reading,
) {
  require a.is_in(names), b.is_in(names), tie(names, stage, a, b), stage is not :marks
  require keys.are_faithful(names, stage, a.cursor, read_a, b.cursor, read_b)
  require keys.makes_progress(names, stage, a.cursor, read_a)
  require keys.makes_progress(names, stage, b.cursor, read_b)
  claim keys_decide(names, stage, keyed(a, read_a), keyed(b, read_b))

  text_order.standing_is_the_order(names, a.start, b.start)
  if read_a.key == read_b.key and stage.after(names, read_a.key) is some(next) {
    a.stays_in_part(names, min(read_a.cursor, names.part_end(a.cursor)))
    b.stays_in_part(names, min(read_b.cursor, names.part_end(b.cursor)))
    a.stays_in_part(names, a.part_start(names))
    b.stays_in_part(names, b.part_start(names))
  }
}

// Names that leave a prefix differently are in the order of their keys, and others still tie.
proof fn exits_decide(names: Names, stage: Stage, prefix: Prefix, a: Bookmark, b: Bookmark) {
  require a.is_in(names), b.is_in(names), prefix.suits(names, stage), tie(names, stage, a, b)
  require stage is not :marks | :offset

  spec exit_a = exit(names, stage, prefix, a)
  spec exit_b = exit(names, stage, prefix, b)
  spec order = sign(exit_a.key(prefix) - exit_b.key(prefix))
  claim if order != 0 {
    text_order.by_all(names, a.start, b.start) == order
  } else {
    tie(names, stage, a.moved(exit_a.cursor), b.moved(exit_b.cursor))
  }

  if prefix.is_folders {
    folder_leaps.exit_is_in_name(names, prefix, a)
    folder_leaps.exit_is_in_name(names, prefix, b)
    folder_leaps.exits_compare(names, prefix, a, b)
  } else {
    leaps.exit_is_in_name(names, stage, prefix, 0, a.cursor)
    leaps.exit_is_in_name(names, stage, prefix, 0, b.cursor)
    leaps.exits_compare(names, stage, prefix, 0, a.cursor, b.cursor)
  }
}

// This is what makes the multikey quicksort right.
pub proof fn reading_decides(names: Names, stage: Stage, prefix: Prefix, a: Bookmark, b: Bookmark) {
  require a.is_in(names), b.is_in(names), prefix.suits(names, stage), tie(names, stage, a, b)

  spec next_a = read_next(names, stage, prefix, a)
  spec next_b = read_next(names, stage, prefix, b)
  claim keys_decide(names, stage, next_a, next_b)

  text_order.standing_is_the_order(names, a.start, b.start)
  (read_a, read_b) = (next_reading(names, stage, prefix, a), next_reading(names, stage, prefix, b))
  if stage is :offset {
    // The names are exactly the same, and their keys are their offsets.
    unfold tie(names, stage, a, b)
  } else if stage is :marks {
    marks.reading_decides(names, prefix, a, b)
  } else if stage is not :pieces and prefix.size == 0 {
    if stage is :digits {
      keys.digit_keys_are_faithful(names, a.cursor, b.cursor)
    } else {
      keys.spelling_keys_are_faithful(names, a.cursor, b.cursor)
    }

    keys.byte_keys_make_progress(names, stage, a.cursor)
    faithful_keys_decide(names, stage, a, read_a, b, read_b)
  } else {
    (exit_a, exit_b) = (exit(names, stage, prefix, a), exit(names, stage, prefix, b))
    exit_is_in_name(names, stage, prefix, a)
    exit_is_in_name(names, stage, prefix, b)
    exits_decide(names, stage, prefix, a, b)
    pieces.keys_make_progress(names, exit_a.cursor)
    pieces.keys_make_progress(names, exit_b.cursor)
    if stage is :pieces and prefix.size <= block_size and exit_a.side == 0 and exit_b.side == 0 {
      pieces.keys_are_faithful(names, exit_a.cursor, exit_b.cursor)
      faithful_keys_decide(
        names,
        stage,
        a.moved(exit_a.cursor),
        read_a,
        b.moved(exit_b.cursor),
        read_b,
      )
    }
  }
}
