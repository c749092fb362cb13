// The small things that stand on the pitch. Each is drawn in pixels, with its feet at the origin.
import ./turn { Team }

// Puts its children at a point that's given in percentages, and slides them there when it changes.
pub view Pin(x: F64, y: F64, is_instant: Bool = false, children: view(), ...g) {
  <g
    class="pin"
    class.instant={is_instant}
    style.transform="translate({x.round_to(2)}%, {y.round_to(2)}%)"
    ...
  >
    <g class="sized">children()</g>
  </g>
}

// Every player is a book. `facing` is 1 for the right and -1 for the left.
pub view Player(team: Team, is_keeper: Bool, facing: Int, is_kicking: Bool = false) {
  <g
    class="player {team.name}"
    class.keeper={is_keeper}
    class.kicking={is_kicking}
    transform="scale({facing} 1)"
  >
    <ellipse class="shadow" rx="17" ry="4"/>
    <path class="limb" d="M-6 -16 V-2 h5"/>
    <path class="limb boot" d="M5 -16 V-2 h6"/>
    <g class="body">
      <path
        class="limb"
        d={
          if is_keeper { "M-13 -32 l-9 -12 M14 -32 l9 -12" } else { "M-13 -33 l-7 10 M14 -33 l7 9" }
        }
      />
      <rect class="pages" x="-11" y="-53" width="28" height="37" rx="2"/>
      <rect class="cover" x="-15" y="-51" width="29" height="37" rx="3"/>
      <path class="spine" d="M-10 -51 v37"/>
      <path class="lettering" d="M-4 -25 h13 M-2 -21 h9"/>
      <circle class="eye" cx="-1.5" cy="-39" r="4.4"/>
      <circle class="eye" cx="8" cy="-39" r="4.4"/>
      <circle cx="0" cy="-39" r="2"/>
      <circle cx="9.5" cy="-39" r="2"/>
      if is_keeper {
        <circle class="glove" cx="-23" cy="-47" r="5.5"/>
        <circle class="glove" cx="24" cy="-47" r="5.5"/>
      }
    </g>
  </g>
}

pub view Ball(spin: F64 = 0.0) {
  <g class="leather" transform="translate(0 -9) rotate({spin.round_to(0)})">
    <circle r="9.5"/>
    <path d="M0 -4.2 L4 -1.3 L2.5 3.4 H-2.5 L-4 -1.3 Z M0 -4 V-9 M4 -1.3 L8.7 -3 M2.5 3.4 L5.4 7.5 M-2.5 3.4 L-5.4 7.5 M-4 -1.3 L-8.7 -3"/>
  </g>
}

// A word on a slip of paper, in a pin that's at `x`. It's centered there, unless that would put it
// over the edge of the picture.
pub view Slip(text: Str, x: F64, ...g) {
  live width = text.char_count() * 9 + 18

  <g class="slip" ...>
    <g class="in-view" style.--x="{x.round_to(2)}%" style.--reach="{@width / 2 + 2}px">
      <rect x={-@width / 2} y="-12" width={@width} height="24" rx="4"/>
      <text y="5.5">{text}</text>
    </g>
  </g>
}
