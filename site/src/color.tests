test "the blank screen is a gray of the field's lightness" {
  expect no_tint.on_field() == neutral
  expect neutral.tint() == no_tint
}

test "a color is written as CSS reads it" {
  expect hex(0x0a80ff) == Rgb { red: 10, green: 128, blue: 255 }
  expect hex(0x0a80ff).css() == "#0a80ff"
}

test "a tint is Oklab's, scaled to the field's lightness" {
  // Oklab's published red is (0.628, 0.225, 0.126), and its blue is (0.452, -0.032, -0.312).
  expect hex(0xff0000).tint() == Tint { a: 269, b: 150 }
  expect hex(0x0000ff).tint() == Tint { a: -54, b: -517 }
  expect hex(0x000000).tint() == no_tint
}

test "a color's gray has no tint, and is as light" (color: Rgb) {
  gray = color.gray()
  expect gray.red == gray.green and gray.green == gray.blue
  expect color.lightness() < 0.2 or gray.lightness().is_near(color.lightness(), 0.005)
}

test "a color's tint over its gray gives the color back" {
  for color in [hex(0x6f9c4a), hex(0x8fbde6), hex(0xb5533c)] {
    back = color.tint().over(color.lightness())
    expect (Int(back.red) - color.red).abs() <= 1
    expect (Int(back.green) - color.green).abs() <= 1
    expect (Int(back.blue) - color.blue).abs() <= 1
  }
}

test "a tint that would be clipped isn't displayable" {
  expect Tint { a: -150, b: 120 }.is_displayable()
  expect not Tint { a: -150, b: -120 }.is_displayable()
}

test "a color whose lightness falls between two grays still gets one of them" {
  expect [hex(0xcecece), hex(0xcfcfcf)].has(hex(0x64ecb4).gray())
}
