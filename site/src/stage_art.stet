// What the stage's canvas shows on each screen.
import ./color { Rgb }
import ./drawing { Drawing }
import ./eyes { FadeMs, Match }
import ./landscape { Landscape }
import ./screens { Screen }
import ./trial_art
import ./trials { Trial }
import ./verdicts { learned_eyes }

pub fn draw(screen: Screen, swatch: Rgb, matches: [Match]) -> Drawing {
  claim match screen {
    // Nothing is drawn over the gray of a rest.
    :resting(_) | :paused(_, _) | :welcome | :studio(_, _, _) => result.marks.is_empty()
    // All that's stared at is the color that its match will be stored with.
    :staring(:trial(trial)) =>
      result.marks is [shape] and shape.fill == trial.patch.color and shape.line is none
    // The ghost's place is left gray, and the only color is the swatch's.
    :matching(_) | :reviewing(_, _) =>
      result.marks is [ghost, sample] and ghost.fill == color.neutral and sample.fill == swatch
    :staring(:landscape(shown)) | :topping_up(shown) =>
      identical(result, Landscape(shown, learned_eyes(matches)).drawing(:painted))
    :blooming(shown) => identical(result, Landscape(shown, learned_eyes(matches)).drawing(:gray))
  }

  match screen {
    :staring(:trial(trial)) => trial_art.stare(trial.patch)
    :matching(trial) | :reviewing(trial, _) => trial_art.comparison(trial.patch.shape, swatch)
    :staring(:landscape(shown)) | :topping_up(shown) =>
      Landscape(shown, learned_eyes(matches)).drawing(:painted)
    :blooming(shown) => Landscape(shown, learned_eyes(matches)).drawing(:gray)
    else => trial_art.blank()
  }
}

// The outline in which a ghost is matched lies exactly where its color was.
pub proof fn outlines_the_stare(trial: Trial, fade_ms: FadeMs, swatch: Rgb, matches: [Match]) {
  stared_at = draw(:staring(:trial(trial)), swatch, matches).marks[0].path
  claim draw(:matching(trial), swatch, matches).marks[0].path == stared_at
  claim draw(:reviewing(trial, fade_ms), swatch, matches).marks[0].path == stared_at
}
