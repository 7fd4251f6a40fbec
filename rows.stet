// Rows of complex numbers, one in each vector lane, and what the FFT does with them.

import ./band { Block, Piece, block }

pub data Row { real: Block, imaginary: Block }

pub const zeros = Row { real: [0.0; block], imaginary: [0.0; block] }

// Returns one block of a piece.
pub inline fn of_piece(piece: Piece, at: Size) -> Row {
  require at < band.piece_blocks

  var row = zeros
  for k in 0..block { row.real[k] = piece.real[at * block + k] }
  for k in 0..block { row.imaginary[k] = piece.imaginary[at * block + k] }
  row
}

pub inline fn energies(row: Row) -> Block {
  var squares: Block = [0.0; block]
  for k in 0..block {
    squares[k] = row.real[k].mul_add(row.real[k], row.imaginary[k] * row.imaginary[k])
  }

  squares
}

pub inline fn times(a: Row, b: Row) -> Row {
  var product = zeros
  for k in 0..block {
    product.real[k] = a.real[k].mul_add(b.real[k], -(a.imaginary[k] * b.imaginary[k]))
    product.imaginary[k] = a.real[k].mul_add(b.imaginary[k], a.imaginary[k] * b.real[k])
  }

  product
}

// Returns a + b and a - b.
pub inline fn plus_minus(a: Row, b: Row) -> (Row, Row) {
  var sum = zeros, difference = zeros
  for k in 0..block {
    sum.real[k] = a.real[k] + b.real[k]
    sum.imaginary[k] = a.imaginary[k] + b.imaginary[k]
    difference.real[k] = a.real[k] - b.real[k]
    difference.imaginary[k] = a.imaginary[k] - b.imaginary[k]
  }

  (sum, difference)
}

// Returns a + turn * b and a - turn * b. Taking the second from the first saves two instructions.
pub inline fn butterfly(a: Row, b: Row, turn: Row) -> (Row, Row) {
  var sum = zeros, difference = zeros
  for k in 0..block {
    (cos, sin) = (turn.real[k], turn.imaginary[k])
    sum.real[k] = (-sin).mul_add(b.imaginary[k], cos.mul_add(b.real[k], a.real[k]))
    sum.imaginary[k] = sin.mul_add(b.real[k], cos.mul_add(b.imaginary[k], a.imaginary[k]))
    difference.real[k] = a.real[k].mul_add(2.0, -sum.real[k])
    difference.imaginary[k] = a.imaginary[k].mul_add(2.0, -sum.imaginary[k])
  }

  (sum, difference)
}

// Takes lanes from a and b in turn, to fill first one row and then the other.
pub inline fn zip(a: Row, b: Row) -> (Row, Row) { (zip_half(a, b, 0), zip_half(a, b, block / 2)) }

inline fn zip_half(a: Row, b: Row, from: Size) -> Row {
  Row {
    real: alternate(a.real, b.real, from),
    imaginary: alternate(a.imaginary, b.imaginary, from),
  }
}

inline fn alternate(a: Block, b: Block, from: Size) -> Block {
  var both: Block = [0.0; block]
  for k in 0..block / 2 {
    both[2 * k] = a[from + k]
    both[2 * k + 1] = b[from + k]
  }

  both
}

// Undoes `zip`.
pub inline fn unzip(a: Row, b: Row) -> (Row, Row) { (unzip_half(a, b, 0), unzip_half(a, b, 1)) }

inline fn unzip_half(a: Row, b: Row, from: Size) -> Row {
  require from <= 1

  Row {
    real: every_other(a.real, b.real, from),
    imaginary: every_other(a.imaginary, b.imaginary, from),
  }
}

// Returns the even lanes of a and then of b if `from` is 0, and the odd ones if it's 1.
pub inline fn every_other(a: Block, b: Block, from: Size) -> Block {
  require from <= 1

  var picked: Block = [0.0; block]
  for k in 0..block {
    picked[k] = if k < block / 2 { a[2 * k + from] } else { b[2 * k + from - block] }
  }

  picked
}
