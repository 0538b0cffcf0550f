// The clock, which passes the months and brings their news.
import widgets/toasts
import ../draw/drift { Drift }
import ../news
import ./choosing
import ./questions
import ./session

pub table Speed | title: Str | months_a_second: F64 {
  paused        | "Pause"    | 0.0
  steady        | "Run"      | 1.0
  fast          | "Hurry"    | 4.0
}

// The speed that the player chose, which is kept while something else holds time still.
pub var speed = Speed.paused

pub var drift = Drift {}

// Whether months are passing.
pub live is_running = @speed != :paused
  and choosing.aim is none
  and not questions.is_waiting
  and not session.game.is_over()

pub fn set_speed(speed: Speed) {
  @speed = speed
  if speed != :paused { choosing.cancel() }
}

pub fn reset() {
  @speed = :paused
  @drift = Drift {}
}

// After a pause the month plays out, so that each stone is drawn where it really is.
task keep_time {
  run while @is_running or @drift.progress < 1.0

  var last_frame = await Window.next_frame()
  loop {
    now = await Window.next_frame()

    // A hidden tab gets no frames, and no years should pass unseen.
    seconds = min(now - last_frame, 250.0) / 1000.0
    last_frame = now
    @drift.progress += seconds * max(@speed.months_a_second, 1.0)
    if @drift.progress >= 1.0 and @is_running {
      @drift.progress -= 1.0
      pass_month()
    }

    @drift.progress = min(@drift.progress, 1.0)
  }
}

fn pass_month() {
  @drift.begin_month(session.game.bed.stones)
  session.pass_month()
  for item in news.of_the_month(session.game) { toasts.show(item) }
  if news.of_the_carter(session.game) is some(notice) {
    // A hurried year takes three seconds, and the notice has to be gone before the next one.
    toasts.show(notice, kind: :warning, duration: if @speed == :fast { 2.75s } else { 5s })
  }
}
