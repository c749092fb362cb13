// The grass, its markings and the goals.
import ./camera { Camera, length }
import ./dictionary
import ./field { End }
import ./figures { Pin }

// The touchlines, as percentages of the picture's height.
pub const top = 5.0
pub const bottom = 78.0

const middle = (top + bottom) / 2.0

// Draws children whose x is measured in entries, and whose y is a percentage.
pub view Stretched(camera: Camera, children: view()) {
  live scale = 100.0 / camera.width

  <svg viewBox="0 0 100 100" preserveAspectRatio="none" overflow="visible">
    <g
      class="stretched"
      style.transform="translateX({camera.x(0.0).round_to(3)}px) scaleX({@scale.round_to(6)})"
    >
      children()
    </g>
  </svg>
}

pub view Ground(camera: Camera) {
  <Stretched camera={camera}>
    for i, chapter in dictionary.chapters key i {
      if i % 2 == 0 {
        <rect class="stripe" x={chapter.first} width={chapter.size} height={bottom}/>
      }
    }
    <g class="chalk">
      <rect y={top} width={length} height={bottom - top}/>
      <path d="M{length / 2.0} {top} V{bottom}"/>
      <ellipse cx={length / 2.0} cy={middle} rx="330" ry="17"/>
      for end in End.all {
        <Box end={end} depth={field.penalty_area} height={50.0}/>
        <Box end={end} depth={400} height={30.0}/>
      }
    </g>
  </Stretched>
  for i, chapter in dictionary.chapters key i {
    <Pin x={camera.x_of(chapter.first + chapter.size / 2)} y={middle}>
      <text
        class="letter"
        y="0.34em"
        style.font-size="min({letter_size(camera, chapter.size)}vw, 150px)"
      >
        {chapter.letter}
      </text>
    </Pin>
  }
}

// A letter with few entries has a narrow stripe, and has to be small to fit it.
fn letter_size(camera: Camera, entries: Int) -> F64 {
  min(F64(entries) * 75.0 / camera.width, 22.0)
}

view Box(end: End, depth: Int, height: F64) {
  <rect
    x={if end == :a { 0 } else { dictionary.size - depth }}
    y={middle - height / 2.0}
    width={depth}
    height={height}
  />
}

pub view Goal(camera: Camera, end: End) {
  <Pin x={camera.x(if end == :a { 0.0 } else { length })} y={middle}>
    <g class="goal" transform="scale({end.step} 1)">
      <path class="net" d="M0 -62 L52 -46 V62 L0 48 Z"/>
      for n in 1..=4 { <path class="mesh" d="M{n * 10} {n * 3 - 62} v109"/> }
      for n in 1..=9 { <path class="mesh" d="M0 {n * 11 - 62} l52 15"/> }
      <path class="posts" d="M0 -62 V48"/>
    </g>
    <text class="goal-letter" x={end.step * 28} y="-70">{end.letter}</text>
  </Pin>
}
