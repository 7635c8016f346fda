// These tests call the real C code, in its sandbox.
import math { pi }
import vectors { vec2 }

test "angles go counterclockwise from the x axis" {
  expect angles([vec2(2.0, 0.0), vec2(0.0, 2.0), vec2(-2.0, 0.0), vec2(0.0, -2.0)])
    == [0.0, pi / 2.0, pi, -pi / 2.0]
}

test "lengths come back in order, and don't overflow on the way" {
  expect lengths([vec2(3.0, 4.0), vec2(-5.0, 12.0), vec2(1e200, 0.0)]) == [5.0, 13.0, 1e200]
}

test "a negative number has no square root" {
  expect sqrt(6.25) == 2.5
  expect sqrt(-1.0).is_nan()
}

test "a list may be empty or long" {
  size = each(0, 100_000)
  arrows = List.filled(size, vec2(0.0, 7.0))
  expect lengths(arrows) == List.filled(size, 7.0)
  expect angles(arrows) == List.filled(size, pi / 2.0)
  expect Libm.sqrt(List.filled(size, 49.0)) == List.filled(size, 7.0)
}
