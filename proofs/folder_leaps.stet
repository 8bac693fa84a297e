part of folder_leaps

proof fn skip_same_folders(names: Names, prefix: Prefix, done: Int, at: Int, count: Int) {
  require names.has(at),
    prefix.has_whole_folders(names),
    0 <= done,
    0 <= count <= prefix.size - done
  require are_same(names, at, prefix.from + done, count),
    count == 0 or names.is_mark(at + count - 1)
  decreases count
  claim exit_from(names, prefix, done, at) == exit_from(names, prefix, done + count, at + count)

  if count > 0 {
    size = names.part_end(at) + 1 - at
    text_order.same_part_ties(names, at, prefix.from + done, count)
    skip_same_folders(names, prefix, done + size, at + size, count - size)
  }
}

// A path leaves the prefix in the part that has their first different byte.
proof fn leaves_at_difference(names: Names, prefix: Prefix, at: Int, same: Int, done: Int) {
  require names.has(at), prefix.has_whole_folders(names), 0 <= same < prefix.size
  require are_same(names, at, prefix.from, same),
    names.unify(names.byte(at + same)) != names.unify(names.byte(prefix.from + same))
  require done == names.part_start(prefix.from, prefix.from + same) - prefix.from

  spec side = by_name(names, at + done, prefix.from + done)
  claim side != 0 and exit_from(names, prefix, 0, at) == Exit { done, side, cursor: at + done }

  skip_same_folders(names, prefix, 0, at, done)
  text_order.skip_same(names, at + done, prefix.from + done, same - done)
}

pub proof fn passes_if_same(names: Names, prefix: Prefix, bookmark: Bookmark) {
  spec at = bookmark.cursor - prefix.behind

  require bookmark.is_in(names), prefix.has_whole_folders(names)
  require at == bookmark.start or (at > bookmark.start and names.is_mark(at - 1))
  require are_same(names, at, prefix.from, prefix.size)

  claim exit(names, prefix, bookmark)
    == Exit { done: prefix.size, side: 0, cursor: at + prefix.size }

  skip_same_folders(names, prefix, 0, at, prefix.size)
}

// A leap either gets nowhere, or to the start of a later part of the name.
proof fn exit_starts_part(names: Names, prefix: Prefix, done: Int, at: Int) {
  require names.has(at), prefix.has_whole_folders(names), done >= 0
  decreases max(0, prefix.size - done)

  spec found = exit_from(names, prefix, done, at)
  claim found.done >= done
  claim if found.done == done {
    found.cursor == at
  } else {
    at < found.cursor <= names.name_end(at) and names.is_mark(found.cursor - 1)
  }

  wanted = prefix.from + done
  if done < prefix.size and by_part(names, at, wanted) == 0 {
    text_order.parts_compare(names, at, at, wanted)
    exit_starts_part(
      names,
      prefix,
      names.part_end(wanted) + 1 - prefix.from,
      names.part_end(at) + 1,
    )
  }
}

pub proof fn exit_is_in_name(names: Names, prefix: Prefix, bookmark: Bookmark) {
  require bookmark.is_in(names), prefix.has_whole_folders(names)

  spec found = exit(names, prefix, bookmark)
  claim found.done >= 0 and (found.side == 0) == (found.done >= prefix.size)
  claim bookmark.moved(found.cursor).is_in(names)
  claim if found.done == 0 {
    found.cursor == bookmark.cursor
  } else {
    found.cursor > bookmark.cursor
      and bookmark.moved(found.cursor).part_start(names) == found.cursor
  }

  claim bookmark.moved(found.cursor).part_start(names)
    == exit_from(names, prefix, 0, bookmark.part_start(names)).cursor

  exit_starts_part(names, prefix, 0, bookmark.part_start(names))
}

proof fn exits_compare_from(names: Names, prefix: Prefix, done: Int, a: Int, b: Int) {
  require names.has(a), names.has(b), prefix.has_whole_folders(names), done >= 0
  decreases max(0, prefix.size - done)

  spec exit_a = exit_from(names, prefix, done, a)
  spec exit_b = exit_from(names, prefix, done, b)
  spec order = sign(exit_a.key(prefix) - exit_b.key(prefix))
  claim by_name(names, a, b)
    == if order != 0 { order } else { by_name(names, exit_a.cursor, exit_b.cursor) }

  if done < prefix.size {
    wanted = prefix.from + done
    text_order.parts_compare(names, a, b, wanted)
    text_order.parts_compare(names, b, a, wanted)
    if by_part(names, a, wanted) == 0 and by_part(names, b, wanted) == 0 {
      exits_compare_from(
        names,
        prefix,
        names.part_end(wanted) + 1 - prefix.from,
        names.part_end(a) + 1,
        names.part_end(b) + 1,
      )
    }
  }
}

pub proof fn exits_compare(names: Names, prefix: Prefix, a: Bookmark, b: Bookmark) {
  require a.is_in(names), b.is_in(names), prefix.has_whole_folders(names)

  spec exit_a = exit(names, prefix, a)
  spec exit_b = exit(names, prefix, b)
  spec order = sign(exit_a.key(prefix) - exit_b.key(prefix))
  claim by_name(names, a.part_start(names), b.part_start(names))
    == if order != 0 {
      order
    } else {
      by_name(
        names,
        a.moved(exit_a.cursor).part_start(names),
        b.moved(exit_b.cursor).part_start(names),
      )
    }

  exit_is_in_name(names, prefix, a)
  exit_is_in_name(names, prefix, b)
  exits_compare_from(names, prefix, 0, a.part_start(names), b.part_start(names))
}
