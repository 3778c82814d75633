// Plays a charge's bouts one after another, or holds a bout still for the player to step through.
import browser
import ./pointer
import ./rules/bout { Bout }
import ./rules/herd { Charge }
import ./rules/progress { Progress }
import ./save
import ./sound
import ./stage/schedule

const fast_speed = 2.5

// There's a bout for each rival, and `index` says which is on the stage. `is_stepping` says that
// the player moves it on, and not the clock.
pub data Show { bouts: List<Bout>, index: Size, is_stepping: Bool = false }

pub fn Show.bout(self) -> read Bout { @bouts[@index] }

pub var show: Show? = none
pub var seconds = 0.0
pub var is_fast = false

// What the player had tried and won when the show began.
pub var progress_before_show = Progress()

// How far down the page the player was before they began to step.
var scrolled_to = 0

// While a bout is on the stage, whether it's playing or being stepped through, the draft can't be
// changed and nothing can be spent.
pub live is_in_bout = @show is not none
pub live is_playing = @show is some(show) and not show.is_stepping
pub live is_stepping = @show is some(show) and show.is_stepping

pub live struck: Size = if @show is some(show) {
  schedule.struck_by(show.bout(), @seconds)
} else {
  0
}

// Plays the bouts from `first` to `last`.
pub action play(charge: Charge, first: Size, last: Size) {
  restart if running

  enter_stage()
  for index in first..=last {
    @show = Show { bouts: charge.bouts, index }
    await run_clock(charge.bouts[index])
  }

  leave_stage()
}

fn run_clock(bout: Bout) {
  @seconds = 0.0
  var last_frame = await Window.next_frame()
  while @seconds < schedule.duration(bout) {
    now = await Window.next_frame()
    heard = @struck

    // A hidden tab gets no frames, so a long gap counts as a short one.
    @seconds += min(now - last_frame, 250.0) / 1000.0 * (if @is_fast { fast_speed } else { 1.0 })
    last_frame = now
    if @struck > heard { sound_latest_clash(bout) }
  }
}

fn sound_latest_clash(bout: Bout) {
  sound.clash(bout.clashes[@struck - 1].outcome)
  if @struck == bout.clashes.size { sound.ending(bout.outcome) }
}

// Puts a bout on the stage before its first clash. Its clock moves only by the two steps below.
pub fn start_stepping(bouts: [Bout], index: Size) {
  play.stop()
  @scrolled_to = window.scroll_y.round().to_int_clamped()
  enter_stage()
  @show = Show { bouts, index, is_stepping: true }
  @seconds = schedule.pause_after(bouts[index], 0)
}

pub fn step_forward() {
  bout = copy (@show else return).bout()
  if @struck == bout.clashes.size { return }
  @seconds = schedule.pause_after(bout, @struck + 1)
  sound_latest_clash(bout)
}

pub fn step_back() {
  if @show is some(show) and @struck > 0 {
    @seconds = schedule.pause_after(show.bout(), @struck - 1)
  }
}

// On a phone, the rows and the keys come back to where the player had scrolled them.
pub fn finish_stepping() {
  stop()
  Window.scroll("html", 0, @scrolled_to)
}

pub fn stop() {
  play.stop()
  leave_stage()
}

fn enter_stage() {
  @progress_before_show = save.progress
  Window.scroll_into_view("stage")
}

fn leave_stage() {
  pointer.remember_skip()
  @show = none
}

pub fn toggle_speed() { @is_fast = not @is_fast }
