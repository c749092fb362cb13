// The crowd, which is two shelves of books, and the weather above the pitch.
import ./turn { Turn }
import ./weather

// Each spectator's color and height. The row repeats along the stand.
const spectators: List<(Literal, Int)> = [
  ("#2468d6", 23), ("#c9a24b", 19), ("#7d3b2e", 24), ("#3f7f6d", 20), ("#d03a34", 22),
  ("#e8dcc0", 18), ("#39466e", 24), ("#2468d6", 20), ("#a8572f", 22), ("#6b3fa0", 19),
  ("#d03a34", 24), ("#5d7f3a", 21), ("#c9a24b", 23),
]

const seat_width = 13

pub view Stands(is_cheering: Bool) {
  <svg class="stands" class.cheering={is_cheering} aria-hidden="true">
    <pattern
      id="crowd"
      width={spectators.size * seat_width}
      height="30"
      patternUnits="userSpaceOnUse"
    >
      for seat, spectator in spectators key seat {
        (color, height) = spectator
        <g class="spectator" transform="translate({seat * seat_width} {27 - height})">
          <g class="jump" style.animation-delay="{seat * -70}ms">
            <rect width="12" height={height} rx="1.5" fill={color}/>
            <circle cx="3.7" cy="6" r="1.6"/>
            <circle cx="8.3" cy="6" r="1.6"/>
            <path d="M2 {height - 5} h8"/>
          </g>
        </g>
      }
      <rect class="shelf" y="27" width="100%" height="3"/>
    </pattern>
    <rect width="100%" height="30" fill="url(#crowd)" opacity="0.55"/>
    <rect width="200%" height="30" fill="url(#crowd)" opacity="0.8" transform="translate(-71 30)"/>
  </svg>
}

// Streaks that cross the stadium faster as the wind rises. A gale tears letters loose as well.
pub view Gusts(turn: Turn) {
  live is_gale = weather.is_gale(turn.wind)
  live crossing_ms = if @is_gale { 1_300 } else { 7_000 - turn.wind * 5 }

  <svg class="gusts" class.gale={@is_gale} class.toward-a={turn.goal == :a} aria-hidden="true">
    for n, letter in (if @is_gale { "thequickbrownfoxjumps" } else { "breeze" }).bytes key n {
      <svg y="{8 + n * 37 % 78}%" overflow="visible">
        <g
          class="gust"
          style.animation-duration="{@crossing_ms + n * 130 % 900}ms"
          style.animation-delay="{n * -1_170}ms"
        >
          <path d="M-110 0 q25 -6 50 0 t50 0"/>
          if @is_gale { <text y="7">"{Char(letter)}"</text> }
        </g>
      </svg>
    }
  </svg>
}
