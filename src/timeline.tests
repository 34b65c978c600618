fn ground(basis: Basis, first: Day, last: LastDay, reach: Reach = :whole_lease) -> Ground {
  Ground { basis, clause: "clause", record: "record", reach, first, last }
}

// Draws a row for each tract, with the position of the ground that holds each day, or a dot.
fn drawn(stretches: [Stretch]) -> List<Text> {
  List.filled_by(stretches[0].holders.size, tract => {
    stretches
      .map(stretch => {
        mark: Text = if stretch.holders[tract] is some(at) { "{at}" } else { "." }
        mark.repeat(stretch.last - stretch.first + 1)
      })
      .join("")
  })
}

test "grounds that meet leave no break" {
  grounds = [ground(:primary_term, 0, 2), ground(:drilling, 3, 4), ground(:production, 5, 7)]
  expect drawn(lay_out(grounds, 1, 0, Caps {})) == ["00011222."]
}

test "one day's gap is a lapse, and later production doesn't mend it" {
  expect drawn(lay_out([ground(:primary_term, 0, 2), ground(:production, 4, 9)], 1, 0, Caps {}))
    == ["000."]
}

test "with no ground on the first day, nothing is ever held" {
  expect drawn(lay_out([], 2, 0, Caps {})) == [".", "."]
  expect drawn(lay_out([ground(:production, 1, 9)], 1, 0, Caps {})) == ["."]
}

test "the first basis is cited, and within it the ground that lasts longest" {
  grounds = [
    ground(:production_grace, 0, 5),
    ground(:production, 1, 2),
    ground(:production_grace, 4, 7),
  ]
  expect drawn(lay_out(grounds, 1, 0, Caps {})) == ["01102222."]
}

test "a lapsed tract stays lapsed while its neighbor is held" {
  grounds = [
    ground(:primary_term, 0, 1),
    ground(:production, 2, 4, Reach.of([1])),
    ground(:production, 3, 6, Reach.of([0, 1])),
  ]
  expect drawn(lay_out(grounds, 2, 0, Caps {})) == ["00......", "0012222."]
}

test "a ground can last until the calendar's last day but one" {
  stretches = lay_out([ground(:primary_term, -719_528, 2_932_895)], 1, -719_528, Caps {})
  expect stretches.map(stretch => stretch.first) == [-719_528, 2_932_896]
}

test "a cap ends a payment's hold in the middle of its period" {
  grounds = [ground(:primary_term, 0, 1), ground(:idle_payment, 2, 9)]
  expect drawn(lay_out(grounds, 1, 0, Caps { idle_payments: 3 })) == ["00111."]
  expect drawn(lay_out(grounds, 1, 0, Caps { idle_payments: 0 })) == ["00."]
  expect drawn(lay_out(grounds, 1, 0, Caps { stoppages: 0 })) == ["0011111111."]
}

test "a cap lasts the lease's life, and isn't spent while something else holds" {
  grounds = [ground(:idle_payment, 0, 9), ground(:production, 2, 4), ground(:stoppage, 6, 9)]
  caps = Caps { stoppages: 2, idle_payments: 4 }
  expect drawn(lay_out(grounds, 1, 0, caps)) == ["001110220."]
}

test "grace under a capped clause is spent from its cap" {
  grounds = [ground(:idle_payment, 0, 1), ground(:idle_payment_grace, 2, 9)]
  expect drawn(lay_out(grounds, 1, 0, Caps { idle_payments: 3 })) == ["001."]
}

test "tracts share a cap, and a day that holds both counts once" {
  grounds = [ground(:idle_payment, 0, 9), ground(:production, 0, 1, Reach.of([1]))]
  expect drawn(lay_out(grounds, 2, 0, Caps { idle_payments: 4 })) == ["0000.", "1100."]
}

test "a payment for a lapsed tract spends nothing" {
  grounds = [ground(:production, 0, 3, Reach.of([1])), ground(:idle_payment, 1, 9)]
  expect drawn(lay_out(grounds, 2, 0, Caps { idle_payments: 2 })) == [".......", "000011."]
}

test "a ratification revives its tracts on its first day, even once every tract has lapsed" {
  grounds = [
    ground(:primary_term, 0, 1),
    ground(:production, 3, 7),
    ground(:ratification, 4, 5, Reach.of([1])),
    ground(:ratification, 9, 9),
  ]
  stretches = lay_out(grounds, 2, 0, Caps {})
  expect drawn(stretches) == ["00.......3.", "00..2211.3."]
  expect life_of(stretches, 1) == Life {
    breaks: [Break { lapse: 2, revival: 4, holder: 2 }, Break { lapse: 8, revival: 9, holder: 3 }],
    lapse: 10,
  }
}

test "an unheld tract spends nothing, and a revived one has what's left of the cap" {
  grounds = [ground(:idle_payment, 0, 1), ground(:idle_payment, 3, 9), ground(:ratification, 5, 5)]
  expect drawn(lay_out(grounds, 1, 0, Caps { idle_payments: 4 })) == ["00...211."]
}
