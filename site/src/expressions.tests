test "the key faces are distinct, at hand, and in paint that matches" {
  opening = stock.opening_stock()
  keys = Expression.all.map(expression => library.faces[expression.face()])
  expect Set.of(keys.map(face => face.id)).size == 12
  expect keys.all(
    a => not opening.is_out(a.id) and keys.all(b => not opening.clashes(a.batch, b.batch))
  )
}

test "a key face goes by its name, and any other by its code" {
  expect name_of(Expression.glum.face()) == "Glum" and name_of(0) == "01-01"
}
