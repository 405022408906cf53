// Returns every order of `count` sketches that keeps sketch 0 first.
pub fn all_orders(count: Size) -> List<List<Int>> {
  var orders: List<List<Int>> = [[0]]
  for sketch in 1..count {
    orders = orders.flat_map(order => {
      List.filled_by(order.size, at => order[..at + 1] + [sketch] + order[at + 1..])
    })
  }

  orders
}

expect all_orders(3) == [[0, 2, 1], [0, 1, 2]]
