import ./helpers { slip, with_ghost }

fn match_for(patch: Patch) -> Match {
  Match { stared_at: patch.color, ghost: color.neutral, fade_ms: 0 }
}

test "every patch is vivid, and as light as the blank screen" {
  for patch in patches {
    expect patch.color.tint().strength() > 120.0
    expect patch.color.lightness().is_near(color.field_lightness, 0.003)
  }
}

test "a round leaves no gap of much over 60 degrees in the hue circle" {
  round = each(0, 1)
  hues = patches[round * round_size..(round + 1) * round_size]
    .map(patch => patch.color.tint().hue().to_degrees().round().to_int_clamped())
    .sorted()
  for i in 0..round_size {
    expect (hues[(i + 1) % round_size] - hues[i]).floor_mod(360) <= 62
  }
}

test "every patch has its turn before any comes again" {
  var matches = List<Match>()
  for patch in patches + patches {
    expect next_patch(matches) == patch
    matches.push(match_for(patch))
  }
}

test "a patch whose match was removed comes next" {
  expect next_patch([patches[0], patches[1], patches[3]].map(match_for)).name == "Blue"
}

fn names_to_check(matches: [Match]) -> List<Text> { patches_to_check(matches).map(it => it.name) }

test "a patch needs a check only while it has matches and none of them counts" {
  expect first_check([]) is none and first_check(slip[..4]) is none
  expect names_to_check(slip) == ["Blue"]
  expect names_to_check(slip + [with_ghost(slip[2], 0x72bfb0)]) == ["Blue"]
  expect names_to_check(slip + [with_ghost(slip[2], 0xbcad86)]).is_empty()
}

test "a doubtful color that isn't a patch's can't be checked" {
  matches = slip[..2] + slip[3..] + [Match { ..slip[2], stared_at: color.hex(0x7daefe) }]
  expect verdicts.counted(matches).size == 5 and first_check(matches) is none
}

test "checks come in the order of their colors' oldest matches" {
  orchid = with_ghost(slip[5], 0xaeaeae)
  expect names_to_check([orchid] + slip[..5]) == ["Orchid", "Blue"]
  expect names_to_check(slip[..5] + [orchid, with_ghost(slip[2], 0x72bfb0)]) == ["Blue", "Orchid"]
}

test "a run has the colors that it began with, whatever is saved later" (later: List<Match>) {
  var next = first_check(slip.map(it => with_ghost(it, 0xd999ac))), seen = List<Patch>()
  while next is some(trial) {
    seen.push(trial.patch)
    expect trial.check is some(check) and check.number == seen.size
    next = trial.next(later)
  }

  expect seen == patches[..6]
}

test "a check counts toward no round, but does toward which color comes next" {
  check = Match { ..match_for(patches[5]), is_check: true }
  expect made_this_round(slip[..5] + [check]) == 5 and made_this_round(slip + [check]) == 0
  expect Trial { patch: patches[4] }.next(slip[..5] + [check]) == Trial { patch: patches[6] }
}
