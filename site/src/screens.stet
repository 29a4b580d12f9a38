// The page's screens, and what's true of each one whenever it's shown.
import ./eyes { FadeMs }
import ./scene { Look, Scene }
import ./trials { Trial }

const rest_ms = 8000
const patch_stare_ms = 15_000
const landscape_stare_ms = 20_000

// What's stared at.
pub type Subject = trial(Trial) | landscape(Scene)

// The order of the studio's list of matches, as a data table writes it.
pub type Order = Text

// Why a step was spoiled.
pub type Reason = away | resized | stalled | lost

pub type Screen =
  | welcome
  | studio(Scene, Look, Order)
  | paused(Subject, Reason)
  | resting(Subject)
  | staring(Subject)
  | matching(Trial)
  | reviewing(Trial, FadeMs)
  | blooming(Scene)
  | topping_up(Scene)

// The other screens are steps of a trial or a viewing, and come only in their turn.
pub fn Screen.is_free_to_enter(self) -> Bool {
  self is :welcome | :studio(_, _, _) | :paused(_, _) | :resting(_)
}

// What the screen is a step of, unless it's off the stage.
pub fn Screen.subject(self) -> Subject? {
  match self {
    :welcome | :studio(_, _, _) => none
    :paused(subject, _) | :resting(subject) | :staring(subject) => subject
    :matching(trial) | :reviewing(trial, _) => :trial(trial)
    :blooming(scene) | :topping_up(scene) => :landscape(scene)
  }
}

// Whether it's any step of watching a landscape, or a pause in that.
pub fn Screen.is_viewing(self) -> Bool { @subject() is some(:landscape(_)) }

// Whether it's on the stage, and not paused.
pub fn Screen.is_under_way(self) -> Bool {
  self is not (:welcome | :studio(_, _, _) | :paused(_, _))
}

pub fn Screen.has_swatch(self) -> Bool { self is :matching(_) | :reviewing(_, _) }

// Whether it's a landscape whose stare is over.
pub fn Screen.can_be_held(self) -> Bool { self is :blooming(_) | :topping_up(_) }

pub fn Screen.shows_landscape(self) -> Bool { self is :staring(:landscape(_)) or @can_be_held() }

// The pause that follows, if this spoils the screen.
pub fn Screen.pause_for(self, reason: Reason) -> Screen? {
  is_spoiled = match reason {
    :away => self is :resting(_) | :staring(_) | :matching(_)
    :resized | :lost => self is :staring(_) | :matching(_)
    :stalled => self is :staring(:trial(_)) | :matching(_)
  }

  if is_spoiled { :paused(try @subject(), reason) } else { none }
}

// How long a screen lasts, if it ends by itself.
pub fn Screen.duration_ms(self) -> Int? {
  match self {
    :resting(_) => rest_ms
    :staring(:trial(_)) => patch_stare_ms
    :staring(:landscape(_)) => landscape_stare_ms
    else => none
  }
}

// What comes when its time is up.
pub fn Screen.successor(self) -> Screen? {
  match self {
    :resting(subject) => :staring(subject)
    :staring(:trial(trial)) => :matching(trial)
    :staring(:landscape(scene)) => :blooming(scene)
    else => none
  }
}
