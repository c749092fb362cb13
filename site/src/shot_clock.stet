// The stronger rivals tackle a player who thinks for too long.
import ./session

pub view ShotClock(seconds: Int, is_paused: Bool) {
  live left = seconds - session.seconds_used

  task count_down {
    run while not is_paused

    while @left > 0 {
      await sleep(1s)
      if Window.is_visible() { session.use_a_second() }
    }

    session.give_up()
  }

  <p class="shot-clock" class.urgent={@left <= 8} role="timer" aria-label="Time to kick">
    <svg viewBox="-12 -12 24 24" aria-hidden="true">
      <circle
        r="9"
        pathLength={seconds}
        stroke-dasharray="{@left} {seconds}"
        transform="rotate(-90)"
      />
    </svg>
    "{@left} s"
  </p>
}
