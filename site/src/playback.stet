// Plays a charge's bouts, one after another.
import ./rules/bout { Bout }
import ./rules/herd { Charge }
import ./sound
import ./stage/schedule

const fast_speed = 2.5

// `index` says which of the charge's bouts is on the stage.
pub data Show { charge: Charge, index: Size }

pub fn Show.bout(self) -> read Bout { @charge.bouts[@index] }

pub var show: Show? = none
pub var seconds = 0.0
pub var is_fast = false

pub live struck: Size = if @show is some(show) {
  schedule.struck_by(show.bout(), @seconds)
} else {
  0
}

// Plays the bouts from `first` to `last`.
pub action play(charge: Charge, first: Size, last: Size) {
  restart if running

  Window.scroll_into_view("stage")
  for index in first..=last {
    @show = Show { charge, index }
    await run_clock(charge.bouts[index])
  }

  @show = none
}

fn run_clock(bout: Bout) {
  @seconds = 0.0
  var last_frame = await Window.next_frame()
  while @seconds < schedule.duration(bout) {
    now = await Window.next_frame()
    heard = @struck

    // A hidden tab gets no frames, so a long gap counts as a short one.
    @seconds += min(now - last_frame, 250.0) / 1000.0 * (if @is_fast { fast_speed } else { 1.0 })
    last_frame = now
    if @struck > heard {
      sound.clash(bout.clashes[@struck - 1].outcome)
      if @struck == bout.clashes.size { sound.ending(bout.outcome) }
    }
  }
}

pub fn stop() {
  play.stop()
  @show = none
}

pub fn toggle_speed() { @is_fast = not @is_fast }
