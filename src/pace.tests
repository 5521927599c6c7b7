fn times(pace: Pace, count: Count) -> List<F64> {
  List.filled_by(count, i => pace.share(i + 1, count).time())
}

expect times(Pace {}, 3) == [0.25, 0.5, 0.75]
expect times(Pace { easing: :ease }, 3) == [0.15625, 0.5, 0.84375]
expect times(Pace { easing: :ease_in }, 3) == [0.0625, 0.25, 0.5625]
expect times(Pace { easing: :ease_out }, 3) == [0.4375, 0.75, 0.9375]

test "a move back that eases in starts slowly, from the guides' second picture" {
  expect times(Pace { easing: :ease_in, is_back: true }, 3) == [0.9375, 0.75, 0.4375]
}

test "each easing is its formula, and never reaches a pose, even in the longest move" {
  (easing, count) = (each(Easing.all), each(1, 2, 23, 10_000))
  for i, time in times(Pace { easing }, count) {
    t = F64(i + 1) / F64(count + 1)
    expected = match easing {
      :steady => t
      :ease => 3.0 * t.powi(2) - 2.0 * t.powi(3)
      :ease_in => t.powi(2)
      :ease_out => 1.0 - (1.0 - t).powi(2)
    }

    expect (time - expected).abs() < 1e-15 and 0.0 < time < 1.0
  }
}

test "the nearer picture goes by the eased time, and a tie goes to the guides' first" {
  (pace, expected) = each(
    (Pace {}, [true, true, false]),
    (Pace { easing: :ease_out }, [true, false, false]),
    (Pace { is_back: true }, [false, true, true]),
  )

  for i in 0..3 { expect pace.share(i + 1, 3).is_nearer_first() == expected[i] }
}
