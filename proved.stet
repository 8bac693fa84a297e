// Laws about several calls. Nothing runs these, and the package's users can't import them.

import ./folders { contents_start }
import ./names { Names }
import ./natural_order { Range, Terminator, find_folder, name_at, sort, sort_paths }
import ./path_order
import ./text_order { is_in_order, standing }

// The same offsets come out in the same order, whatever order they arrived in.
pub fn sort_both(text: [u8], edit a: [Int], edit b: [Int], terminator: Terminator) {
  proved require is_permutation(a, b), every offset in a { 0 <= offset <= text.size }
  claim succeeds and a == b

  spec source = Names { text, terminator }
  sort(text, edit a, terminator)
  sort(text, edit b, terminator)
  proof neighbors_put_all_in_order(source, a)
  prove every i in 1..b.size {
    standing(source, b[i - 1]) < standing(source, b[i]) or b[i - 1] == b[i]
  } by {
    text_order.standing_is_the_order(source, b[i - 1], b[i])
  }

  proof permutation_sorted(a, b, (x, y) => standing(source, x) < standing(source, y))
}

pub fn sort_both_paths(text: [u8], edit a: [Int], edit b: [Int], terminator: Terminator) {
  proved require is_permutation(a, b), every offset in a { 0 <= offset <= text.size }
  claim succeeds and a == b

  spec source = Names { text, terminator, are_paths: true }
  sort_paths(text, edit a, terminator)
  sort_paths(text, edit b, terminator)
  proof paths_rise(source, a)
  proof paths_rise(source, b)

  // Two lists that are in one strict order, and have the same items, are the same.
  proof neighbors_put_all_in_order(source, a)
  proof permutation_sorted(a, b, (x, y) => standing(source, x) < standing(source, y))
}

// After a sort, a folder's contents stand together, and `find_folder` returns exactly those.
pub fn sort_and_find(text: [u8], edit offsets: [Int], path: [u8], terminator: Terminator) -> Range {
  proved require every offset in offsets { 0 <= offset <= text.size }
  claim succeeds and every i, offset in offsets {
    (result.from <= i < result.to)
      == contents_start(path, false).is_prefix_of(name_at(text, offset, terminator))
  }

  sort_paths(text, edit offsets, terminator)
  find_folder(text, offsets, path, terminator)
}

// A folder comes before its contents, and only its contents come between it and any of them.
pub proof fn contents_come_straight_after(folder: [u8], inner: [u8], between: [u8]) {
  require (folder + ['/']).is_prefix_of(inner)
  claim path_order.parts_come_before(folder, inner)
  claim if path_order.parts_come_before(folder, between)
      and path_order.parts_come_before(between, inner) {
    (folder + ['/']).is_prefix_of(between)
  }

  folders.contents_follow(folder, between, inner)
}

proof fn paths_rise(source: Names, offsets: [Int]) {
  spec plain = Names { ..source, are_paths: false }

  require source.are_paths, source.has_all(offsets)
  require every i in 1..offsets.size {
    (earlier, later) = (plain.name(offsets[i - 1]), plain.name(offsets[i]))
    path_order.parts_come_before(earlier, later)
      or (earlier == later and offsets[i - 1] <= offsets[i])
  }

  claim every i in 1..offsets.size {
    natural_order.are_neighbors(source, offsets[i - 1], offsets[i])
  }

  claim every i in 1..offsets.size {
    standing(source, offsets[i - 1]) < standing(source, offsets[i]) or offsets[i - 1] == offsets[i]
  } by {
    text_order.standing_is_the_order(source, offsets[i - 1], offsets[i])
  }
}

proof fn neighbors_put_all_in_order(source: Names, offsets: [Int]) {
  require every i in 1..offsets.size {
    natural_order.are_neighbors(source, offsets[i - 1], offsets[i])
  }

  claim is_in_order(source, offsets)

  prove every i in 1..offsets.size {
    standing(source, offsets[i - 1]) <= standing(source, offsets[i])
  } by {
    text_order.standing_is_the_order(source, offsets[i - 1], offsets[i])
  }
}
