part of folders

pub spec fn is_inside(name: [u8], folder: [u8]) -> Bool {
  folder.size < name.size and name[folder.size] == '/' and name[..folder.size] == folder
}

spec fn true_side(name: [u8], folder: [u8]) -> Side {
  if is_inside(name, folder) {
    :inside
  } else if parts_come_before(folder, name) {
    :after
  } else {
    :before
  }
}

spec fn side_at(names: Names, offsets: [Int], folder: [u8], at: Int) -> Int {
  opaque

  if 0 <= at < offsets.size and names.has(offsets[at]) {
    Int(true_side(names.plain_name(offsets[at]), with_slashes(folder, names.is_windows())))
  } else {
    0
  }
}

// A folder comes before its contents, and only its contents come between it and one of them.
pub proof fn contents_follow(folder: [u8], between: [u8], inner: [u8]) {
  require is_inside(inner, folder)
  decreases folder.size
  claim parts_come_before(folder, inner)
  claim if parts_come_before(folder, between) and parts_come_before(between, inner) {
    is_inside(between, folder)
  }

  order.spec_is_one_fixed_order(first_part(folder), first_part(between), first_part(folder), true)
  if has_more_parts(folder) {
    rest = if has_more_parts(between) { later_parts(between) } else { between }
    contents_follow(later_parts(folder), rest, later_parts(inner))
  }
}

// No name comes between "photos" and "photos/".
proof fn slash_is_next(folder: [u8], name: [u8]) {
  decreases folder.size
  claim parts_come_before(name, folder + ['/']) == not parts_come_before(folder, name)

  order.spec_is_one_fixed_order(first_part(folder), first_part(name), first_part(folder), true)
  if has_more_parts(name) and has_more_parts(folder) {
    slash_is_next(later_parts(folder), later_parts(name))
  }
}

proof fn sides_are_in_order(a: [u8], b: [u8], folder: [u8]) {
  require not parts_come_before(b, a)
  claim Int(true_side(a, folder)) <= Int(true_side(b, folder))

  path_order.parts_have_one_order(a, b, a)

  // No other name comes between a folder and one of its contents.
  if is_inside(b, folder) { contents_follow(folder, a, b) }
}

proof fn sides_rise(names: Names, offsets: [Int], folder: [u8], i: Int, j: Int) {
  require is_in_path_order(names, offsets)
  decreases max(0, j - i)
  claim if 0 <= i <= j < offsets.size {
    side_at(names, offsets, folder, i) <= side_at(names, offsets, folder, j)
  }

  if 0 <= i < j < offsets.size {
    sides_rise(names, offsets, folder, i, j - 1)
    sides_are_in_order(
      names.plain_name(offsets[j - 1]),
      names.plain_name(offsets[j]),
      with_slashes(folder, names.is_windows()),
    )
  }
}

proof fn side_tells(name: [u8], folder: [u8]) {
  claim (true_side(name, folder) is :inside) == (folder + ['/']).is_prefix_of(name)
  claim (true_side(name, folder) is :before) == parts_come_before(name, folder + ['/'])

  slash_is_next(folder, name)
}

proof fn sides_give_contents(names: Names, offsets: [Int], path: [u8], folder: [u8], range: Range) {
  spec start = contents_start(path, names.is_windows())

  require is_in_path_order(names, offsets),
    start == with_slashes(folder, names.is_windows()) + ['/']
  require 0 <= range.from <= range.to <= offsets.size
  require range.from == 0 or side_at(names, offsets, folder, range.from - 1) <= 0
  require range.from == offsets.size or side_at(names, offsets, folder, range.from) > 0
  require range.to == range.from or side_at(names, offsets, folder, range.to - 1) <= 1
  require if names.is_windows() and path.has(names.terminator) {
    range.to == range.from
  } else {
    range.to == offsets.size or side_at(names, offsets, folder, range.to) > 1
  }

  claim holds_contents(names, offsets, path, range)

  prove every i, offset in offsets {
    (range.from <= i < range.to)
        == is_in_folder(names.name(offset), path, names.terminator, names.is_windows())
      and (i < range.from) == parts_come_before(names.plain_name(offset), start)
  } by {
    sides_rise(names, offsets, folder, i, range.from - 1)
    sides_rise(names, offsets, folder, range.from, i)
    sides_rise(names, offsets, folder, i, range.to - 1)
    sides_rise(names, offsets, folder, range.to, i)
    side_tells(names.plain_name(offset), with_slashes(folder, names.is_windows()))
  }
}
