// The stronger rivals tackle a player who thinks for too long.
import ./session

// It counts from when it appears.
pub view ShotClock(seconds: Int, is_paused: Bool) {
  var left = seconds

  task count_down {
    run while not is_paused

    while @left > 0 {
      await sleep(1s)
      if Window.is_visible() { @left -= 1 }
    }

    session.give_up()
  }

  <p class="shot-clock" class.urgent={@left <= 8} role="timer" aria-label="Time to kick">
    <svg viewBox="-12 -12 24 24" aria-hidden="true">
      <circle
        r="9"
        pathLength={seconds}
        stroke-dasharray="{@left} {seconds}"
        transform="rotate(-90)"
      />
    </svg>
    "{@left} s"
  </p>
}
