// A slow and plain sort, which copies each name's pieces. It calls nothing of the package's.

// The byte in lower case, or '0' for a number. Then a number's length and digits, without the zeros
// that lead it.
type Piece = (Int, Int, List<u8>)

fn pieces(name: [u8]) -> List<Piece> {
  var found = List<Piece>()
  for at, byte in name {
    if not byte.is_digit() {
      found.push((Int(byte.lower_ascii()), 0, []))
      continue
    }

    if at == 0 or not name[at - 1].is_digit() { found.push((Int('0'), 0, [])) }
    edit number = found[found.size - 1]
    if byte != '0' or number.1 > 0 {
      number.1 += 1
      number.2.push(byte)
    }
  }

  found
}

pub fn sorted_offsets(text: [u8], offsets: [Int], terminator: u8) -> List<Int> {
  rows = offsets.map(offset => {
    (name, _) = text[offset..].cut(terminator)
    (pieces(name), copy name, offset)
  })

  rows.sorted().map(row => row.2)
}

// Each part's pieces, with "." below all others, and then its bytes.
pub fn path_key(name: [u8], is_windows: Bool = false) -> List<(List<Piece>, List<u8>)> {
  name.split_where(byte => byte == '/' or (is_windows and byte == '\\')).map(part => {
    (pieces(part).map(piece => if piece.0 == Int('.') { (-1, 0, []) } else { piece }), copy part)
  })
}

pub fn sorted_paths(
  text: [u8],
  offsets: [Int],
  terminator: u8,
  is_windows: Bool = false,
) -> List<Int> {
  rows = offsets.map(offset => {
    (name, _) = text[offset..].cut(terminator)
    (path_key(name, is_windows), copy name, offset)
  })

  rows.sorted().map(row => row.2)
}
