fn names(stock: Stock) -> List<Text> {
  widest(stock).map(palette => {
    Batch.all.filter(batch => has(palette, batch)).map(batch => "{batch.name}").join(" ")
  })
}

test "with no marks, every batch can be mixed" {
  expect names(Stock {}) == ["peach apricot rose honey ivory"]
}

test "each mark splits the palettes that have both of its batches" {
  var stock = Stock {}
  stock.mark(:rose, :honey, true)
  expect names(stock) == ["peach apricot honey ivory", "peach apricot rose ivory"]
  stock.mark(:ivory, :rose, true)
  expect names(stock) == ["peach apricot honey ivory", "peach apricot rose"]
}

test "when every pair is marked, each batch stands alone" {
  var stock = Stock {}
  for a in Batch.all {
    for b in Batch.all { stock.mark(a, b, true) }
  }

  expect names(stock) == ["ivory", "honey", "rose", "apricot", "peach"]
}
