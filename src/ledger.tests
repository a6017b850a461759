fn weighed(kind: Kind, before_g: Grams, after_g: Grams) -> Entry {
  Entry {
    id: 1,
    kind,
    cylinder_id: 1,
    machine_id: none,
    before_g,
    after_g,
    done_at: Moment.epoch(),
    recorded_by: 1,
    recorded_at: Moment.epoch(),
  }
}

expect statement(900, []).balance == Balance { opening_g: 900, closing_g: 900 }

test "each kind of entry has its own total" {
  entries = [
    weighed(:add, 900, 800),
    weighed(:recover, 800, 820),
    weighed(:refill, 820, 1_220),
    weighed(:reclaim, 1_220, 220),
    weighed(:check, 220, 220),
  ]
  expect statement(900, entries).balance == Balance {
    opening_g: 900,
    recovered_g: 20,
    refilled_g: 400,
    added_g: 100,
    reclaimed_g: 1_000,
    closing_g: 220,
  }
}

test "a gram that turns up doesn't hide one that vanished" {
  found = statement(900, [weighed(:add, 899, 800), weighed(:check, 801, 801)])
  expect found.gaps == [Gap { vanished_g: 1, appeared_g: 0 }, Gap { vanished_g: 0, appeared_g: 1 }]
  expect found.balance.vanished_g == 1 and found.balance.appeared_g == 1
}
