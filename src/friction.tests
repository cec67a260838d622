import ./measuring { steady }

test "with friction 5, a paddle's waves are down to 0.60 after ten wavelengths" {
  waves = steady(24, "tank 22 by 4\npaddle 1.05,0 1.05,4\nfriction 5")
  expect waves.amplitude(21.05, 2).is_near(0.6, 0.01)
}

test "friction takes its share each period, and changes nothing else about a wave" (
  friction: Friction,
  is_shallow: Bool,
) {
  set_time_limit(120s)

  // Both tanks are 6 wavelengths long. The paddle's waves go both ways, and right to the edges.
  (wavelength, lines) = if is_shallow {
    (1.0, "tank 6 by 2\npaddle 1,0 1,2\nshallow 0,0 6,0 6,2 0,2 speed 10")
  } else {
    (2.0, "tank 12 by 4\npaddle 2,0 2,4")
  }

  (free, rubbed) = (steady(18, lines), steady(18, "{lines}\nfriction {F64(friction) / 1000}"))
  for cell in 0..120 {
    (x, y) = ((F64(cell) + 0.5) * wavelength / 20, F64(cell % 3) * wavelength)
    left = (1 - F64(friction) / 100_000).pow((x / wavelength - 1).abs())
    expect (rubbed.amplitude(x, y) / free.amplitude(x, y) / left).is_near(1, 0.012)
    expect (rubbed.lag(x, y) - free.lag(x, y) + 0.5).floor_mod(1).is_near(0.5, 0.002)
  }
}

test "however short the steps are, any whole period takes the friction's share" (
  friction: Friction,
) {
  (period, start) = (each(12, 32, 256, 260, 1000, 200_000), each(0, 7))
  var left = 1.0
  for step in start..start + period { left *= F64(share_left(friction, step, period) else 1) }
  expect left.is_near(1 - F64(friction) / 100_000, 1e-5)
}
