// A knot in chalk. It uses no style sheet, so that it's a whole SVG file by itself.
import ../drawing/layout { slate_size }
import ../drawing/picture { marks_of }
import ../rules/knot { Knot }

// Each drawing on the page needs a number of its own, for its ids.
pub const own_drawing = 0
pub const cousin_drawing = 1
pub const first_shelf_drawing = 2

pub view ChalkDrawing(number: Int, knot: Knot, label: Str) {
  live marks = marks_of(knot)

  <svg
    id="drawing-{number}"
    viewBox="0 0 {slate_size} {slate_size}"
    width={slate_size}
    height={slate_size}
    role="img"
    aria-label={label}
  >
    <filter
      id="chalk-{number}"
      filterUnits="userSpaceOnUse"
      x="0"
      y="0"
      width={slate_size}
      height={slate_size}
    >
      // Coarse noise makes the edges waver, and fine noise lets the slate show through.
      <feTurbulence type="fractalNoise" baseFrequency="0.22" seed="4" result="waver"/>
      <feDisplacementMap
        in="SourceGraphic"
        in2="waver"
        scale="2.2"
        xChannelSelector="R"
        yChannelSelector="G"
        result="wavering"
      />
      <feTurbulence type="fractalNoise" baseFrequency="0.55 0.8" numOctaves="2" seed="9"/>
      <feColorMatrix values="0 0 0 0 0  0 0 0 0 0  0 0 0 0 0  1.45 0 0 0 0.2"/>
      <feComposite in="wavering" operator="in"/>
    </filter>
    <rect width={slate_size} height={slate_size} fill="#252d31"/>
    <g fill="none" filter="url(#chalk-{number})">
      for i, mark in @marks key i {
        <path d={mark.path} stroke={mark.chalk.color} stroke-width={mark.width.to_fixed(1)}/>
      }
    </g>
  </svg>
}
