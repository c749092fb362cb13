// The whole field in one strip, like a dictionary's thumb index, with the part in view picked out.
import ./camera { Camera, length }
import ./dictionary { Entry }
import ./figures { Pin }

// There's room at each end for a goal.
const whole = Camera { left: -0.035 * length, width: 1.07 * length }

// A tab with fewer entries than this has no room for its letter.
const smallest_labeled = 100
const smallest_on_a_phone = 350

pub view Overview(camera: Camera, ball: Entry) {
  <svg class="overview" aria-hidden="true">
    for i, chapter in dictionary.chapters key i {
      <svg
        x="{whole.x(F64(chapter.first))}%"
        width="{F64(chapter.size) * 100.0 / whole.width}%"
        overflow="visible"
      >
        <rect class="tab" class.odd={i % 2 == 1} width="100%" height="100%"/>
        if chapter.size >= smallest_labeled {
          <text class.narrow={chapter.size < smallest_on_a_phone} x="50%" y="18">
            {chapter.letter}
          </text>
        }
      </svg>
    }
    <rect
      class="in-view"
      width="100%"
      height="100%"
      style.transform="translateX({whole.x(camera.left)}%) scaleX({camera.width / whole.width})"
    />
    <text class="end" x="1.7%" y="19">"A"</text>
    <text class="end" x="98.3%" y="19">"Z"</text>
    <Pin x={whole.x_of(ball)} y={88.0}><circle r="5"/></Pin>
  </svg>
}
