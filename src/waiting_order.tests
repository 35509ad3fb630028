fn badges_picked(pool: [(Time, Badge)], count: Size) -> List<Badge> {
  tickets = pool.map(((checked_in, badge)) => Ticket { checked_in, badge })
  longest_waiting(tickets, count).map(ticket => ticket.badge)
}

test "the earliest check-ins are picked, in whatever order they're listed" {
  expect badges_picked([(30, 1), (10, 2), (40, 3), (20, 4)], 3) == [2, 4, 1]
}

test "a tie goes to the lower badge number" {
  expect badges_picked([(10, 100), (10, 9), (10, 20), (5, 500)], 3) == [500, 9, 20]
}

test "nobody or everybody can be picked" {
  expect badges_picked([], 0).is_empty()
  expect badges_picked([(2, 1), (1, 2)], 0).is_empty()
  expect badges_picked([(2, 1), (1, 2)], 2) == [2, 1]
}
