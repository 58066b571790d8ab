import ./samples { steady }

// A cycle that's 3 high, and starts `angle` radians after its fundamental rises through 0.
fn shaped(angle: F64, third: Harmonic, fifth: Harmonic = Harmonic {}) -> Cycle {
  Cycle {
    ..steady,
    height: 3.0,
    fundamental: Harmonic { sine: 3.0 }.advanced(angle),
    overtones: [Harmonic {}, third.advanced(3.0 * angle), Harmonic {}, fifth.advanced(5.0 * angle)],
  }
}

test "teeth and spikes are jagged, and a lag's swing isn't, wherever the cycle starts" {
  (sine, cosine, is_jagged) = each(
    (1.0, 0.0, false),    // A square.
    (0.2, 0.4, false),    // A dead time and a lag.
    (-0.33, 0.0, false),  // A triangle.
    (0.2, -0.4, true),    // Teeth that peak early.
    (0.4, 0.8, true),     // Teeth that peak late.
    (-1.0, 0.0, true),    // Spikes.
  )

  angle = each(0.0, 0.5, -2.0, 3.0)
  cycle = shaped(angle, third: Harmonic { sine, cosine })
  expect cycle.fundamental.phase().is_near(angle, 1e-12)
  expect are_jagged([cycle; 3]) == is_jagged
}

test "a jump is the part of the fifth harmonic that neither lags nor noise explain" {
  (third, fifth, noise, jump) = each(
    (1.0, Harmonic { sine: 1.0 }, 0.0, 0.0),          // A square.
    (-1.0 / 3.0, Harmonic { sine: 0.2 }, 0.0, 0.0),   // A triangle.
    (-1.0 / 3.0, Harmonic { sine: -0.2 }, 0.0, 0.4),  // The same sizes, but not from lags.
    (0.0, Harmonic { cosine: -0.5 }, 0.0, 0.5),       // A jump that cancels the third.
    (0.0, Harmonic { cosine: -0.5 }, 0.3, 0.3),
    (0.0, Harmonic { cosine: -0.5 }, 0.9, 0.0),
  )

  angle = each(0.0, 0.5, -2.0, 3.0)
  cycle = shaped(angle, Harmonic { sine: third }, fifth * 0.6)
  expect jump_in([cycle; 3], noise).is_near(jump, 1e-12)
}
