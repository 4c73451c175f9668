import ./helpers { classified, good_today }

fn mixed_orders() -> List<ClassifiedOrder> {
  [
    classified(:late, 70, "old"),
    classified(:late, 5, "tie-b"),
    classified(:late, 5, "tie-a"),
    classified(:late, 4, "newer"),
    classified(:seller_cancelled, 40, "cancelled"),
    classified(:late, 90, "expired"),
    classified(:buyer_cancelled, 0, "withdrawn"),
    ClassifiedOrder { ..classified(:late, 0, "exempt"), courier_failed: true },
  ]
}

test "only faults are named, the costliest first" {
  names = ranked(mixed_orders() + good_today(2)).map(order => order.id)
  expect names.join(" ") == "cancelled newer tie-a tie-b old"
}

// The faults cost 4, 3, 3, 3 and 1, and would have earned 2, 3, 3, 3 and 1. Bronze allows a lost
// point for every four earned.
test "the more good orders there are, the fewer faults stand in the way" {
  counts = [3, 4, 5, 6, 7, 8, 10, 11, 15, 16, 20, 21, 22, 26, 27].map(good => {
    orders = mixed_orders() + good_today(good)
    count_decisive(Score.of(orders), ranked(orders), :bronze)
  })

  expect counts.map(count => count.map(n => "{n}") else "none").join(" ")
    == "none 5 5 4 4 4 4 3 3 2 2 1 1 1 0"
}
