// The patches that are stared at, and the order that they come in.
import ./color { Rgb }
import ./eyes { Match }
import ./verdicts

pub const round_size = 6

pub type Shape = heart | star | flower | drop | leaf | gem

pub data Patch { name: Text, color: Rgb, shape: Shape }

// A trial that isn't a check is one of a round.
pub data Trial { patch: Patch, check: Check? = none }

// A check's place in its run. It carries the rest of the run, so that goes wherever it does.
pub data Check { number: Int, later: List<Patch> }

// Twelve vivid colors, each as light as the blank screen. Either half goes evenly round the hue
// circle, in long strides, so that what's left of one ghost can't pass for the next.
pub const patches: List<Patch> = [
  Patch { name: "Coral", color: color.hex(0xff8386), shape: :heart },
  Patch { name: "Green", color: color.hex(0x5ecb43), shape: :leaf },
  Patch { name: "Blue", color: color.hex(0x7daeff), shape: :drop },
  Patch { name: "Gold", color: color.hex(0xe1a102), shape: :star },
  Patch { name: "Teal", color: color.hex(0x05c5cd), shape: :gem },
  Patch { name: "Orchid", color: color.hex(0xe47dfb), shape: :flower },
  Patch { name: "Orange", color: color.hex(0xff8a3f), shape: :star },
  Patch { name: "Jade", color: color.hex(0x04cb9f), shape: :leaf },
  Patch { name: "Violet", color: color.hex(0xad9eff), shape: :flower },
  Patch { name: "Olive", color: color.hex(0xb5b604), shape: :gem },
  Patch { name: "Azure", color: color.hex(0x04bef9), shape: :drop },
  Patch { name: "Pink", color: color.hex(0xff78be), shape: :heart },
]

// The first of the patches that have been matched the fewest times.
pub fn next_patch(matches: [Match]) -> Patch {
  patches.min_by(patch => matches.count(it => it.stared_at == patch.color))
    else panic("there are no patches")
}

// How many matches of the current round have been made.
pub fn made_this_round(matches: [Match]) -> Int {
  matches.count(it => not it.is_check) % round_size
}

// A kept match moves its round on by one, unless it's a check.
pub proof fn checks_are_in_no_round(before: [Match], made: Match, after: [Match]) {
  claim if after == before + [made] {
    made_this_round(after) == (made_this_round(before) + (if made.is_check { 0 } else { 1 })) % 6
  }
}

// The patches that have matches but none that counts, in the order of their oldest matches.
pub fn patches_to_check(matches: [Match]) -> List<Patch> {
  claim every patch in patches {
    result.has(patch)
      == (is_matched(patch, matches) and not is_matched(patch, verdicts.counted(matches)))
  }

  counted = verdicts.counted(matches)
  patches
    .filter(
      patch => oldest_match(patch, matches) is not none and oldest_match(patch, counted) is none
    )
    .sorted_by(patch => oldest_match(patch, matches) else panic("it has no match"))
}

spec fn is_matched(patch: Patch, matches: [Match]) -> Bool {
  any matched in matches { matched.stared_at == patch.color }
}

fn oldest_match(patch: Patch, matches: [Match]) -> Size? {
  matches.find_where(it => it.stared_at == patch.color)
}

// Begins a run of checks, if any color needs one.
pub fn first_check(matches: [Match]) -> Trial? { check_from(patches_to_check(matches), 1) }

fn check_from(remaining: [Patch], number: Int) -> Trial? {
  Trial { patch: try remaining.first(), check: Check { number, later: remaining[1..] } }
}

// What follows once this trial's match has been saved, unless that ended its round or its run.
pub fn Trial.next(self, matches: [Match]) -> Trial? {
  // Whatever has been saved, a run goes on with the colors that it has left, and then ends.
  claim if @check is some(check) {
    match result {
      none => check.later.is_empty()
      some(next) => next.check is some(rest)
        and rest.number == check.number + 1
        and [next.patch] + rest.later == check.later
    }
  }

  claim if @check is none and result is some(next) { next.check is none }

  if @check is some(check) { return check_from(check.later, check.number + 1) }
  if made_this_round(matches) == 0 { return none }
  Trial { patch: next_patch(matches) }
}
