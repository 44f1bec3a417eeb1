// The legs, turns and rejected stretches that a log is divided into.
import ./track { Span, Track }

// The side that the wind comes over.
pub type Tack = port | starboard

pub table Turn  | label: Str {
  tack          | "tack"
  gybe          | "gybe"
  course_change | "course change"
}

pub table Reason | label: Str {
  no_setup       | "no setup named"
  knocked_down   | "knocked down"
  stopped        | "stopped"
  calm           | "calm"
  head_to_wind   | "head to wind"
  unsteady       | "unsteady"
  settling       | "settling"
  too_short      | "too short"
}

pub type Kind = leg(Tack) | turn(Turn) | rejected(Reason)

pub fn Kind.label(self) -> Text {
  match self {
    :leg(tack) => "{tack.name} leg"
    :turn(turn) => turn.label
    :rejected(reason) => "rejected: {reason.label}"
  }
}

pub data Stretch { span: Span, kind: Kind }

// Each of the first `size` samples is in exactly one stretch, and no stretch goes past them.
pub spec fn is_partition(stretches: [Stretch], size: Int) -> Bool {
  (every stretch in stretches { stretch.span.end <= size }) and every at in 0..size {
    stretches.count(each => each.span.start <= at < each.span.end) == 1
  }
}

// No stretch has a gap or a change of setup inside it.
pub spec fn are_unbroken(stretches: [Stretch], track: Track) -> Bool {
  every stretch in stretches {
    every at in stretch.span.start + 1..stretch.span.end {
      track.steps.get(at - 1) != 0 and track.setups.get(at) == track.setups.get(at - 1)
    }
  }
}

// Joins neighboring samples of one kind into stretches.
pub fn group(track: Track, kinds: [Kind]) -> List<Stretch> {
  claim is_partition(result, kinds.size)
  claim are_unbroken(result, track)
  claim every stretch in result {
    every at in stretch.span.start..stretch.span.end { kinds[at] == stretch.kind }
  }

  var stretches = List<Stretch>(), start: Size = 0
  while start < kinds.size {
    end = run_end(track, kinds, start)
    stretches.push(Stretch { span: Span { start, end }, kind: kinds[start] })
    start = end
  }

  stretches
}

fn run_end(track: Track, kinds: [Kind], start: Size) -> Size {
  require start < kinds.size
  claim start < result <= kinds.size
  claim every at in start + 1..result { kinds[at] == kinds[start] and track.continues(at) }

  for at in start + 1..kinds.size {
    if kinds[at] != kinds[start] or not track.continues(at) { return at }
  }

  kinds.size
}
