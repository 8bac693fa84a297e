// Where a name starts, and the cursor from which its next key is read.

pub trait Place: Plain {
  of(start: Int, cursor: Int) -> Self
    claim result.start() == start

  start(self) -> Int
  cursor(self) -> Int
}

pub const max_narrow_text_size = 0xffff_ffff

// For a text of under 4 GiB. It makes an entry 16 bytes, which sorts faster.
pub type Narrow { bits: u64 }

pub Narrow is Place {
  fn of(start: Int, cursor: Int) -> Narrow {
    Narrow { bits: (u64(u32(start)) << 32) | u64(u32(cursor)) }
  }

  fn start(self) -> Int { Int(@bits >> 32) }
  fn cursor(self) -> Int { Int(@bits & 0xffff_ffff) }
}

// For a text of any size.
pub type Wide { from: Int, at: Int }

pub Wide is Place {
  fn of(start: Int, cursor: Int) -> Wide { Wide { from: start, at: cursor } }
  fn start(self) -> Int { @from }
  fn cursor(self) -> Int { @at }
}
