// The legs, turns and rejected stretches that a log is divided into.
import ./track { Span, Track }

// The side that the wind comes over.
pub type Tack = port | starboard

pub table Turn  | label: Str {
  tack          | "tack"
  gybe          | "gybe"
  course_change | "course change"
}

pub table Reason | label: Str {
  no_setup       | "no setup named"
  knocked_down   | "knocked down"
  stopped        | "stopped"
  calm           | "calm"
  head_to_wind   | "head to wind"
  unsteady       | "unsteady"
  settling       | "settling"
  too_short      | "too short"
}

pub type Kind = leg(Tack) | turn(Turn) | rejected(Reason)

pub fn Kind.label(self) -> Text {
  match self {
    :leg(tack) => "{tack.name} leg"
    :turn(turn) => turn.label
    :rejected(reason) => "rejected: {reason.label}"
  }
}

pub data Stretch { span: Span, kind: Kind }

// Each of the first `size` samples is in exactly one stretch, and no stretch goes past them.
pub spec fn is_partition(stretches: [Stretch], size: Int) -> Bool {
  (every stretch in stretches { stretch.span.end <= size }) and every at in 0..size {
    stretches.count(each => each.span.start <= at < each.span.end) == 1
  }
}

// No stretch has a gap or a change of setup inside it.
pub spec fn are_unbroken(stretches: [Stretch], track: Track) -> Bool {
  every stretch in stretches { track.is_unbroken(stretch.span.start, stretch.span.end) }
}

// The samples are of this kind from `at` until the next change.
pub data Change { at: Size, kind: Kind }

// Joins neighboring samples of one kind into stretches. The changes are in order, from sample 0.
pub fn group(track: Track, changes: [Change]) -> List<Stretch> {
  claim is_partition(result, track.size())
  claim are_unbroken(result, track)

  var distinct = copy changes
  distinct.dedup_by(change => change.kind)

  var stretches = List<Stretch>(), start: Size = 0, next: Size = 0
  while start < track.size() {
    if distinct.get(next)?.at == start { next += 1 }
    end = min(track.unbroken_end(start), distinct.get(next)?.at else track.size())
    stretches.push(Stretch { span: Span { start, end }, kind: distinct[next - 1].kind })
    start = end
  }

  stretches
}
