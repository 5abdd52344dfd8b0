// The releases that a team follows. Which tasks are in one is up to the board's events.
import json { Json }
import time { Date }
import ./event { ReleaseName }

// The percent of the team's pace that a release will get.
pub type Share = Int where 1 <= it <= 100

// `due` is in the team's zone.
pub data Release { due: Date? = none, share: Share? = none }
pub Release is Json

pub type Releases = Map<ReleaseName, Release>
  where it.size <= 20, "can have at most 20 releases",
    it.values().sum(release => release.share else 0) <= 100,
    "can have shares that total at most 100"
