import ./samples { steady }

expect Cycle { ..steady, high_time: each(45s, 55s) }.is_balanced()
expect Cycle { ..steady, period: 400ms, high_time: each(180ms, 220ms) }.is_balanced()
expect Cycle { ..steady, high_time: 25s }.mean_output() == 35.0
