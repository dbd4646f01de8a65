// Draws the cutting mat and the paper on it.
import ../camera { across, down, project }
import ../face
import ../instructions { Instruction }
import ../run { Run, Spot }
import ../scene { Block, Point }
import ./card { CardFace }

// Some of a block's layers that look alike from the side. Blank paper has no hue.
data Stripe { key start: Int, layers: Int, hue: Int?, is_divider: Bool = false }

pub view Mat(run: Run, instruction: Instruction, progress: F64) {
  live spots = run.spots()
  live working = camera.working_frame(run)
  live bundles = camera.bundles_frame(run)
  live shown = scene.during(run, instruction, progress)

  frame = @working.toward(@bundles, camera.turn_to_bundles(run, instruction, progress))

  <svg
    class="mat"
    viewBox="{frame.left} {frame.top} {frame.right - frame.left} {frame.bottom - frame.top}"
    role="img"
    aria-label="The paper on the cutting mat"
  >
    <Ruling/>
    for block in @shown.blocks {
      <Paper run={run} block={block} top={block.cards.first().map(at => @spots[at])}/>
    }
    for at, cut in @shown.cuts key at {
      (from, to) = (project(cut.from), project(cut.to))
      <line class="blade" x1={from.0} y1={from.1} x2={to.0} y2={to.1}/>
    }
  </svg>
}

// Each of these is one very wide dashed line, whose dashes make the mat's grid.
view Ruling() {
  <g class="ruling" transform="matrix({across.0} {across.1} {down.0} {down.1} 0 0)">
    <line x1="-3000" x2="3000"/>
    <line y1="-3000" y2="3000"/>
  </g>
}

view Paper(run: Run, block: Block, top: Spot?) {
  live layers = stripes(run, block)

  (x, y) = project(block.corner.shifted(0.0, 0.0, block.height(run)))
  near = project(Point { x: 0.0, y: block.length })
  right = project(Point { x: block.width, y: 0.0 })

  <g class="block" transform="translate({x} {y})" opacity={block.opacity}>
    <g transform="matrix({across.0} {across.1} 0 1 {near.0} {near.1})">
      <Edge layers={@layers} width={block.width} thickness={scene.thickness(run)} shade={0}/>
    </g>
    <g transform="matrix({down.0} {down.1} 0 1 {right.0} {right.1})">
      <Edge layers={@layers} width={block.length} thickness={scene.thickness(run)} shade={12}/>
    </g>
    <g transform="matrix({across.0} {across.1} {down.0} {down.1} 0 0)">
      <rect class="top" width={block.width} height={block.length}/>
      if top is some(spot) { <CardFace run={run} spot={spot} side={:front}/> }
    </g>
    if block.label != "" {
      <Tag text={block.label} at={project(Point { x: block.width / 2.0, y: block.length - 14.0 })}/>
    }
  </g>
}

view Edge(layers: [Stripe], width: F64, thickness: F64, shade: Int) {
  for stripe in layers {
    saturation = if stripe.hue is none { 0 } else { 48 }
    lightness = (if stripe.is_divider { 34 } else { 80 }) - shade
    <rect
      y={F64(stripe.start) * thickness}
      width={width}
      height={F64(stripe.layers) * thickness}
      fill="hsl({stripe.hue else 0} {saturation}% {lightness}%)"
    />
  }
  <line
    class="leaves"
    x1={width / 2.0}
    x2={width / 2.0}
    y2={F64(layers.sum(stripe => stripe.layers)) * thickness}
    stroke-width={width}
    stroke-dasharray="{thickness * 0.3} {thickness * 0.7}"
  />
}

view Tag(text: Str, at: (F64, F64)) {
  width = 8.0 + 5.4 * F64(text.char_count())

  <g class="tag" transform="translate({at.0} {at.1})">
    <rect x={-width / 2.0} y="-6.5" width={width} height="13" rx="6.5"/>
    <text y="3.2">{text}</text>
  </g>
}

fn stripes(run: Run, block: Block) -> List<Stripe> {
  var found = List<Stripe>()
  for start, position in block.cards {
    card = run.cards[position]
    (hue, is_divider) = (face.class_hue(card.class_at()), card is :divider(_))
    if edit found.last() is some(last) and last.hue == hue and last.is_divider == is_divider {
      last.layers += 1
    } else {
      found.push(Stripe { start, layers: 1, hue, is_divider })
    }
  }

  found + [Stripe { start: block.cards.size, layers: block.blanks, hue: none }]
}
