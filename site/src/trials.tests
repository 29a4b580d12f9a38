fn match_for(patch: Patch) -> Match {
  Match { stared_at: patch.color, ghost: color.neutral, fade_ms: 0 }
}

test "every patch is vivid, and as light as the blank screen" {
  for patch in patches {
    expect patch.color.tint().strength() > 120.0
    expect patch.color.lightness().is_near(color.field_lightness, 0.003)
  }
}

test "a round leaves no gap of much over 60 degrees in the hue circle" {
  round = each(0, 1)
  hues = patches[round * round_size..(round + 1) * round_size]
    .map(patch => patch.color.tint().hue().to_degrees().round().to_int_clamped())
    .sorted()
  for i in 0..round_size {
    expect (hues[(i + 1) % round_size] - hues[i]).floor_mod(360) <= 62
  }
}

test "every patch has its turn before any comes again" {
  var matches = List<Match>()
  for patch in patches + patches {
    expect next_patch(matches) == patch
    matches.push(match_for(patch))
  }
}

test "a patch whose match was removed comes next" {
  expect next_patch([patches[0], patches[1], patches[3]].map(match_for)).name == "Blue"
}
