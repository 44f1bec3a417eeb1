// What a report scores, along with the tables that it scores against.
import ./bests { Bests }
import ./targets { Targets }

pub type Scoring =
  | speed(Targets)             // through the water, against the target for the angle sailed
  | made_good(Targets, Bests)  // toward the mark, against the best at any angle

pub fn Scoring.of_ground(take targets: Targets) -> Scoring {
  bests = Bests(targets)
  :made_good(targets, bests)
}
