// Why swapping a number for another that's as long changes nothing but digits.
part of content

pub proof fn fills_alike(content: Content, filling: Filling, sample: Filling) {
  require filling.is_alike(sample), content.can_fill(sample)
  claim content.can_fill(filling) and is_alike(content.says(filling), content.says(sample))

  says_alike(content.pieces, filling, sample)
  prove every at, piece in content.pieces {
    piece.can_follow(said(content.pieces[..at], filling), filling)
  }
}

proof fn says_alike(pieces: [Piece], filling: Filling, sample: Filling) {
  require filling.is_alike(sample)
  claim is_alike(said(pieces, filling), said(pieces, sample))

  if pieces.size > 0 { says_alike(pieces[..pieces.size - 1], filling, sample) }
}

pub proof fn is_same_without_numbers(pieces: [Piece], filling: Filling, sample: Filling) {
  require filling.is_alike(sample), every piece in pieces { piece is not :serial(_) | :position }
  claim said(pieces, filling) == said(pieces, sample)

  if pieces.size > 0 {
    is_same_without_numbers(pieces[..pieces.size - 1], filling, sample)
  }
}

// So a text that's too long partway is too long.
proof fn only_grows(pieces: [Piece], count: Int, filling: Filling) {
  require 0 <= count <= pieces.size
  claim said(pieces[..count], filling).size <= said(pieces, filling).size

  if count < pieces.size { only_grows(pieces[..pieces.size - 1], count, filling) }
}
