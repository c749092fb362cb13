// The stronger rivals tackle a player who thinks for too long.
import ./session
import ./signs { ClockSign }

pub view ShotClock(seconds: Int, is_paused: Bool) {
  live left = seconds - session.seconds_used

  task count_down {
    run while not is_paused

    while @left > 0 {
      await sleep(1s)
      if Window.is_visible() { session.use_a_second() }
    }

    session.give_up()
  }

  <ClockSign left={@left} seconds={seconds}/>
}
