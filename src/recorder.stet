// Gathers samples as they're read, and packs them into a track's pages.
import ./page { Columns, Page, column_room, page_size }
import ./log_file { Role }
import ./shapes { Shapes }
import ./track { Reading, TimeMs, Track, has_no_gap, is_gap, repeated }

// The samples that aren't in a page yet.
pub data Pending {
  size: Int where 0 <= it <= page_size = 0,
  times: [Int; column_room] = [0; column_room],
  readings: Columns = [[0.0; column_room]; 5],
}

pub spec fn Pending.held_times(self) -> [Int] { @times[..@size] }

pub type Recorder {
  track: Track = Track.new(),
  setup: Text = "",
  pending: Pending = Pending {},
  shapes: Shapes = Shapes.new(),
}
  claim has_no_gap(@pending.held_times())

// The time and the setup's key of each sample so far, whether or not it's in a page yet.
pub spec fn Recorder.times(self) -> [Int] { @track.times + @pending.held_times() }
pub spec fn Recorder.setups(self) -> [Text] { @track.setups + repeated(@setup, @pending.size) }

pub fn Recorder.new() -> Recorder {
  claim result.times().is_empty() and result.setups().is_empty()

  Recorder {}
}

pub fn Recorder.last_time(self) -> TimeMs? {
  if @pending.size > 0 { @pending.times[@pending.size - 1] } else { @track.last_time() }
}

pub fn Recorder.push(edit self, time: TimeMs, reading: Reading, setup: Str) {
  claim @times() == (old self).times() + [time]
  claim @setups() == (old self).setups() + repeated(setup, 1)

  if @pending.size == page_size or is_gap(@last_time(), time) or setup != @setup { @flush() }
  if setup != @setup {
    @setup = setup
    @shapes.clear()
  }

  Reading { speed, heading, lean, wind_angle, wind_speed } = reading
  at = @pending.size
  @pending.times[at] = time
  for place, value in [speed, heading, lean, wind_angle, wind_speed] {
    @pending.readings[place][at] = value
  }

  @pending.size += 1
}

// `text` begins with the line whose sample was just pushed.
pub fn Recorder.learn_line(edit self, text: [u8], roles: [Role]) { @shapes.learn(text, roles) }

// Records the lines at the start of `text` that are like those it has learned. Returns how many
// there were, and their size.
pub fn Recorder.push_known_lines(edit self, text: [u8]) -> (Size, Size) {
  claim (old self).times().is_prefix_of(@times())
  claim @setups() == (old self).setups() + repeated(old @setup, result.0)

  var count: Size = 0, size: Size = 0
  while @last_time() is some(time) {
    invariant @setups() == (old self).setups() + repeated(@setup, count)

    had = @pending.size
    size += @shapes.read(text[size..], time, edit @pending)
    count += @pending.size - had
    if @pending.size < page_size { break }
    @flush()
  }

  (count, size)
}

pub fn Recorder.append(edit self, take later: Track) {
  claim @times() == (old self).times() + (old later).times
  claim @setups() == (old self).setups() + (old later).setups

  @flush()
  @track.append(later)
}

fn Recorder.flush(edit self) {
  claim @pending.size == 0 and @setup == old @setup
  claim @track.times == (old self).times() and @track.setups == (old self).setups()

  if @pending.size == 0 { return }
  @track.add(Page.new(@pending.times[..@pending.size], @pending.readings), @setup)
  @pending.size = 0
}

pub fn Recorder.finish(take self) -> Track {
  claim result.times == (old self).times() and result.setups == (old self).setups()

  @flush()
  take @track
}
