part of folder_leaps

proof fn skip_same_folders(names: Names, prefix: Prefix, done: Int, at: Int, count: Int) {
  require names.has(at),
    prefix.has_whole_folders(names),
    0 <= done,
    0 <= count <= prefix.size - done
  require are_same(names, at, prefix.from + done, count),
    count == 0 or names.is_slash(at + count - 1)
  decreases count
  claim exit_from(names, prefix, done, at) == exit_from(names, prefix, done + count, at + count)

  if count > 0 {
    size = names.end(at) + 1 - at
    unfold exit_from(names, prefix, done, at)
    text_order.same_part_ties(names, at, prefix.from + done, count)
    skip_same_folders(names, prefix, done + size, at + size, count - size)
  }
}

// A path leaves the prefix in the part that has their first different byte.
proof fn leaves_at_difference(names: Names, prefix: Prefix, at: Int, same: Int, done: Int) {
  require names.has(at), prefix.has_whole_folders(names), 0 <= same < prefix.size
  require are_same(names, at, prefix.from, same),
    names.byte(at + same) != names.byte(prefix.from + same)
  require done == names.part_start(prefix.from, prefix.from + same) - prefix.from

  spec side = by_name(names, at + done, prefix.from + done)
  claim side != 0 and exit_from(names, prefix, 0, at) == Exit { done, side, cursor: at + done }

  skip_same_folders(names, prefix, 0, at, done)
  text_order.skip_same(names, at + done, prefix.from + done, same - done)
  text_order.first_byte_decides(names, at + same, prefix.from + same)
  unfold by_name(names, at + done, prefix.from + done)
  unfold exit_from(names, prefix, done, at + done)
}

pub proof fn passes_if_same(names: Names, prefix: Prefix, mark: Bookmark) {
  spec at = mark.cursor - prefix.behind

  require mark.is_in(names), prefix.has_whole_folders(names)
  require at == mark.start or (at > mark.start and names.byte(at - 1) == '/')
  require are_same(names, at, prefix.from, prefix.size)

  claim exit(names, prefix, mark) == Exit { done: prefix.size, side: 0, cursor: at + prefix.size }

  prove mark.part_start(names) == at
  skip_same_folders(names, prefix, 0, at, prefix.size)
}
