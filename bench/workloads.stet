// Blocks of generated names, in shapes that are common or that are hard for a sort.

import random

pub type Shape =
  | pages
  | photos
  | paths
  | hashes
  | long_ids
  | duplicates
  | spellings
  | in_order
  | long_prefix
  | long_digits
  | deep_folders

// Returns `count` names, each on its own line.
pub fn Shape.names(self, count: Size) -> List<u8> {
  var rng = random.new(1), text = ""
  folders = "/Backups/2026-12/vol7".repeat(24)
  digits = "1234567890".repeat(50)
  for index in 0..count {
    number = rng.below(10 * count)
    match self {
      :pages => text.add("page{number}.html")
      :photos => text.add("IMG_{20200101 + rng.below(2000)}_{rng.below(240_000).zero_pad(6)}.jpg")
      :paths => {
        text.add("/home/user{rng.below(50)}/Projects/build-{rng.below(300)}")
        text.add("/src/module_{rng.below(100)}/file{rng.below(1000)}.txt")
      }
      :hashes => text.add("{rng.next().hex(16)}{rng.next().hex(16)}")
      :long_ids => text.add("order-{rng.next()}{rng.next()}")
      :duplicates => text.add("Quarterly report {number % 1000}.pdf")
      :spellings => {
        for letter in "screenshot".bytes {
          text.add(if rng.chance(0.5) { "{Char(letter)}" } else { "{Char(letter - 32)}" })
        }

        text.add((number % 1000).zero_pad(rng.below(6)))
      }
      :in_order => text.add("frame{index}.png")
      :long_prefix => text.add("{folders}/page{number}")
      :long_digits => text.add("{digits}{number}")
      // One name in a hundred leaves the shared path early.
      :deep_folders => {
        depth = if rng.below(100) == 0 { rng.below(folders.size) } else { folders.size }
        text.add("{folders.first_bytes(depth)}/page{number}")
      }
    }

    text.add("\n")
  }

  text.into_bytes()
}
