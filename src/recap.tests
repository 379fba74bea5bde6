import ./samples { in_town, sample_world }

test "a starred comparison is real only where it meets the planted effect" {
  tried = [in_town(0), in_town(1), in_town(2)]
  expect glances(sample_world(has_effect: true), tried)
    == [:real, :dull, :dull, :fluke, :dull, :dull, :dull, :dull, :dull]
}

test "luck that holds next year is still luck" {
  expect glances(sample_world(has_effect: false), [in_town(0)]) == [:repeated_fluke, :dull, :dull]
}
