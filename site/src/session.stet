// The game that's being played, and the clock that runs it.
import ./rules/game { Game }

pub table Speed | title: Str | months_a_second: F64 {
  paused        | "Pause"    | 0.0
  steady        | "Run"      | 1.0
  fast          | "Hurry"    | 4.0
}

pub var game = Game(Random.below(1_000_000))
pub var speed = Speed.paused

// How much of the latest month's movement has been shown, from 0 to 1.
pub var progress = 1.0

pub live is_running = @speed != :paused and not @game.is_over()

pub fn set_speed(speed: Speed) { @speed = speed }

// After a pause the month plays out, so that each stone is drawn where it really is.
task keep_time {
  run while @is_running or @progress < 1.0

  var last_frame = await Window.next_frame()
  loop {
    now = await Window.next_frame()

    // A hidden tab gets no frames, and no years should pass unseen.
    seconds = min(now - last_frame, 250.0) / 1000.0
    last_frame = now
    @progress += seconds * max(@speed.months_a_second, 1.0)
    if @progress >= 1.0 and @is_running {
      @progress -= 1.0
      pass_month()
    }

    @progress = min(@progress, 1.0)
  }
}

fn pass_month() { @game.pass_month() }
