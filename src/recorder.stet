// Gathers samples as they're read, and packs them into a track's pages.
import ./page { Page, page_size, row_size }
import ./track { Reading, TimeMs, Track, is_gap }

// The samples that aren't in a page yet.
pub data Pending {
  size: Int where 0 <= it <= page_size = 0,
  times: [TimeMs; page_size] = [0; page_size],
  readings: [F32; page_size * row_size] = [0.0; page_size * row_size],
}

pub type Recorder { track: Track = Track.new(), setup: Text = "", pending: Pending = Pending {} }

pub fn Recorder.new() -> Recorder { Recorder {} }

pub fn Recorder.last_time(self) -> TimeMs? {
  if @pending.size > 0 { @pending.times[@pending.size - 1] } else { @track.last_time() }
}

pub fn Recorder.push(edit self, time: TimeMs, reading: Reading, setup: Str) {
  if @pending.size == page_size or is_gap(@last_time(), time) or setup != @setup {
    @flush()
    @setup = setup
  }

  Reading { speed, heading, lean, wind_angle, wind_speed } = reading
  at = @pending.size
  @pending.times[at] = time
  @pending.readings.chunk(at, row_size)[..5]
    .copy_from([speed, heading, lean, wind_angle, wind_speed])
  @pending.size += 1
}

fn Recorder.flush(edit self) {
  if @pending.size == 0 { return }
  @track.add(Page.new(@pending.times[..@pending.size], @pending.readings), @setup)
  @pending.size = 0
}

pub fn Recorder.finish(take self) -> Track {
  @flush()
  take @track
}
