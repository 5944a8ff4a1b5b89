test "a mark holds in both directions, and leaves other pairs alone" (
  before: Stock,
  a: Batch,
  b: Batch,
  is_mismatched: Bool,
) {
  var stock = copy before
  stock.mark(a, b, is_mismatched)
  for c in Batch.all {
    for d in Batch.all {
      is_this_pair = c != d and ((c, d) == (a, b) or (c, d) == (b, a))
      expect stock.clashes(c, d) == if is_this_pair { is_mismatched } else { before.clashes(c, d) }
    }
  }
}

test "a face is out until it's put back" {
  var stock = Stock {}
  stock.move([3, 4], :kitchen)
  stock.move([4], :harbour)
  expect [2, 3, 4].map(id => stock.out_on(id)) == [none, some(:kitchen), some(:harbour)]
  stock.move([3, 9], none)
  expect not stock.is_out(3) and stock.is_out(4) and not stock.is_out(9)
}

test "a stock reads back as it was saved" (stock: Stock) {
  expect json.decode<Stock>(json.encode(stock)) == stock
}

test "undoing a move leaves alone what has happened since" {
  var stock = Stock {}
  stock.move([1], :harbour)
  before = copy stock
  stock.move([1, 2, 3], :kitchen)
  stock.move([3, 4], :lighthouse)
  stock.undo_move([1, 2, 3], :kitchen, before)
  expect [1, 2, 3, 4].map(id => stock.out_on(id))
    == [some(:harbour), none, some(:lighthouse), some(:lighthouse)]
}
