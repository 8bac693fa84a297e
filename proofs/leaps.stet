part of leaps

proof fn skip_same_bytes(names: Names, stage: Stage, prefix: Prefix, cursor: Int, count: Int) {
  require stage is not :pieces, 0 <= count <= prefix.size
  require every at in cursor..cursor + count {
    names.byte(at) == names.byte(at - cursor + prefix.from)
  }

  decreases count
  claim exit(names, stage, prefix, 0, cursor) == exit(names, stage, prefix, count, cursor + count)

  if count > 0 { skip_same_bytes(names, stage, prefix, cursor, count - 1) }
}

proof fn skip_alike_pieces(names: Names, prefix: Prefix, done: Int, at: Int, count: Int) {
  require names.has(at),
    prefix.is_in_part(names, :pieces),
    0 <= done,
    0 <= count <= prefix.size - done
  require are_alike(names, at, prefix.from + done, count),
    count == 0 or not names.is_digit(at + count - 1)
  decreases count
  claim exit(names, :pieces, prefix, done, at)
    == exit(names, :pieces, prefix, done + count, at + count)

  if count > 0 {
    (wanted, run) = (prefix.from + done, names.run(at))
    prove run < count

    prove every i in wanted..wanted + run {
      names.byte(i) == names.byte(i - wanted + at) and names.is_digit(i)
    }

    skip_alike_pieces(names, prefix, done + max(1, run), at + max(1, run), count - max(1, run))
  }
}

pub proof fn passes_if_alike(names: Names, prefix: Prefix, done: Int, at: Int) {
  require names.has(at), prefix.is_in_part(names, :pieces), 0 <= done <= prefix.size
  require are_alike(names, at, prefix.from + done, prefix.size - done)

  spec end = at + prefix.size - done
  claim exit(names, :pieces, prefix, done, at) == Exit { done: prefix.size, side: 0, cursor: end }

  skip_alike_pieces(names, prefix, done, at, prefix.size - done)
}

// A leap stays within its name, and moves on if it passes anything.
pub proof fn exit_is_in_name(names: Names, stage: Stage, prefix: Prefix, done: Int, at: Int) {
  require names.has(at), prefix.is_in_part(names, stage), done >= 0
  decreases max(0, prefix.size - done)

  spec found = exit(names, stage, prefix, done, at)
  claim at <= found.cursor <= names.part_end(at)
  claim if found.side == 0 and done < prefix.size { at < found.cursor }

  if done < prefix.size and found != (Exit { done, side: found.side, cursor: at }) {
    exit_is_in_name(
      names,
      stage,
      prefix,
      step(names, stage, prefix.from + done) - prefix.from,
      step(names, stage, at),
    )
  }
}

pub proof fn exits_compare(names: Names, stage: Stage, prefix: Prefix, done: Int, a: Int, b: Int) {
  require names.has(a),
    names.has(b),
    prefix.is_in_part(names, stage),
    done >= 0,
    stage is not :marks | :offset
  require stage is not :digits or names.run(a) == names.run(b)
  decreases max(0, prefix.size - done)

  spec exit_a = exit(names, stage, prefix, done, a)
  spec exit_b = exit(names, stage, prefix, done, b)
  spec order = sign(exit_a.key(prefix) - exit_b.key(prefix))
  claim keys.by_stage(names, stage, a, b)
    == if order != 0 { order } else { keys.by_stage(names, stage, exit_a.cursor, exit_b.cursor) }
  claim if order == 0 and stage is :digits { names.run(exit_a.cursor) == names.run(exit_b.cursor) }

  if done < prefix.size {
    wanted = prefix.from + done
    prove not names.is_part_end(wanted) and (stage is not :digits or names.is_digit(wanted))
    if stage is :digits { text_order.one_byte(names, a, b) }
    if (exit_a.side == 0 or exit_a.done > done) and (exit_b.side == 0 or exit_b.done > done) {
      exits_compare(
        names,
        stage,
        prefix,
        step(names, stage, wanted) - prefix.from,
        step(names, stage, a),
        step(names, stage, b),
      )
    }
  }
}

// Names that tie on a leap's key stay in their stage, and may only leap again if they passed.
pub proof fn rank_keeps_the_stage(
  names: Names,
  stage: Stage,
  prefix: Prefix,
  found: Exit,
  key: u64,
) {
  require stage is not :offset,
    found.side == 0 or 0 <= found.done < prefix.size,
    key == found.key(prefix)
  claim stage.after(names, key) == stage and may_follow(key) == (found.side == 0)
}
