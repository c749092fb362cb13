// The signs that hang in front of the stands.
import ./turn { Turn }
import ./weather

pub view WindSign(turn: Turn) {
  live is_gale = weather.is_gale(turn.wind)

  <p class="sign wind-sign" class.gale={@is_gale}>
    <svg viewBox="-22 -14 44 28" aria-hidden="true">
      <g transform="scale({turn.goal.step} 1)">
        <path class="pole" d="M-17 -12 V14"/>
        <g class="sock">
          <path d="M-16 -11 L19 -6 V0 L-16 3 Z" fill="#ff7a3d"/>
          <path d="M-8 -9.9 L-1 -8.9 V1.7 L-8 2.3 Z M6 -7.9 L13 -6.9 V0.5 L6 1.1 Z" fill="white"/>
        </g>
      </g>
    </svg>
    <span>
      "{if @is_gale { "Gale" } else { "Wind" }} " <b>"+{turn.wind.with_commas()}"</b> " entries"
    </span>
  </p>
}

// The shot clock has `left` of its `seconds` to go.
pub view ClockSign(left: Int, seconds: Int) {
  <p class="sign shot-clock" class.urgent={left <= 8} role="timer" aria-label="Time to kick">
    <svg viewBox="-12 -12 24 24" aria-hidden="true">
      <circle
        r="9"
        pathLength={seconds}
        stroke-dasharray="{left} {seconds}"
        transform="rotate(-90)"
      />
    </svg>
    "{left} s"
  </p>
}
