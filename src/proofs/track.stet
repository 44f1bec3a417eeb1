// How a track's lists fit together, which only its own proofs need to know.
part of track

spec fn are_rising(samples: [Size], count: Int) -> Bool {
  (every at in samples { at < count }) and every later in 0..samples.size {
    every earlier in 0..later { samples[earlier] < samples[later] }
  }
}

// Where the item of this number ends, if each one ends where the next starts.
spec fn end_of(starts: [Size], number: Int, count: Int) -> Int { starts.get(number + 1) else count }

spec fn holds_setups(breaks: [Size], break_setups: [Text], setups: [Text]) -> Bool {
  breaks.size == break_setups.size and every number, start in breaks {
    every at in start..min(end_of(breaks, number, setups.size), setups.size) {
      setups[at] == setup_key(break_setups[number])
    }
  }
}

spec fn holds_times(pages: [Page], starts: [Size], times: [Int]) -> Bool {
  opaque

  pages.size == starts.size
    and end_of(starts, -1, times.size) == 0
    and (every later in 0..starts.size {
      every earlier in 0..later { starts[later] - starts[earlier] >= later - earlier }
    })
    and every number, start in starts {
      start + pages[number].size == end_of(starts, number, times.size) <= times.size
        and every at in start..start + pages[number].size {
          times[at] == pages[number].times[at - start]
        }
    }
}

spec fn is_index(index: [u32], starts: [Size], count: Int) -> Bool {
  opaque

  index.size == count.ceil_div(index_spacing) and every k, number in index {
    number < starts.size and starts[number] <= k * index_spacing < end_of(starts, number, count)
  }
}

spec fn are_last_gaps(page_gaps: [Size], starts: [Size], gaps: [Size]) -> Bool {
  opaque

  page_gaps.size == starts.size and every number, last in page_gaps {
    last < gaps.size
      and gaps[last] <= starts[number]
      and (last + 1 == gaps.size or starts[number] < gaps[last + 1])
  }
}

// Each page has one setup.
spec fn are_alike(starts: [Size], setups: [Text]) -> Bool {
  opaque

  every number, start in starts {
    every at in start..min(end_of(starts, number, setups.size), setups.size) {
      setups[at] == setups[start]
    }
  }
}

proof fn steps_add_up(track: Track, start: Int, last: Int) {
  decreases last - start
  claim if 0 <= start <= last < track.size()
      and every at in start + 1..last + 1 { not has_gap_before(track.times, at) } {
    track.recorded_ms(start, last) == track.times[last] - track.times[start]
  }

  if start < last { steps_add_up(track, start, last - 1) }
}
