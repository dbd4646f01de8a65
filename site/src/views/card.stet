// Draws one side of a card in SVG, in millimeters from its top left corner.
import ../face { Side, padding }
import ../paper { millimeters }
import ../run { Run, Spot, stack_name }
import ../typeset { Line }

// A card by itself, as it looks once it's cut.
pub view LooseCard(run: Run, spot: Spot, side: Side) {
  slip = run.grid.slip

  <svg
    class="loose"
    viewBox="0 0 {millimeters(slip.width)} {millimeters(slip.height)}"
    role="group"
    aria-label="The {side.name}"
  >
    <CardFace run={run} spot={spot} side={side}/>
  </svg>
}

pub view CardFace(run: Run, spot: Spot, side: Side) {
  card = run.cards.get(spot.position) else return

  <g class="face">
    if card is :divider(class) { <Band run={run} class_at={class}/> }
    <g class="wording" transform="translate({padding} {face.body(run, card).top})">
      for at, line in face.lines(run, card, side) key at { <TextLine line={line}/> }
    </g>
    <Footer run={run} spot={spot} owner={face.owner(run, card)}/>
  </g>
}

view Band(run: Run, class_at: Size) {
  roster = run.rosters.get(class_at) else return
  name = run.marked(roster.class.label())
  (width, height) = (millimeters(run.grid.slip.width), face.band_height(run))
  size = typeset.size_for_line(name, width - 2.0 * padding, height * 0.5)

  <rect width={width} height={height} fill="hsl({face.class_hue(class_at)} 52% 36%)"/>
  <text class="band" x={padding} y={height / 2.0 + size * 0.38} font-size={size}>{name}</text>
}

view TextLine(line: Line) {
  for at, mark in line.marks key at {
    match mark {
      :phrase(left, spans) => {
        <text x={left} y={line.baseline} font-size={line.size}>
          for index, span in spans key index {
            <tspan class.bold={span.is_bold}>{span.text}</tspan>
          }
        </text>
      }
      :blank(left, right) => <line
        class="blank"
        x1={left}
        x2={right}
        y1={line.baseline}
        y2={line.baseline}
      />
      :box(left) => {
        width = typeset.box_width * line.size
        <rect
          class="tick-box"
          x={left}
          y={line.baseline - 0.9 * width}
          width={width}
          height={width}
        />
      }
    }
  }
}

// A slip that's spoiled after it's cut still says which sheet to reprint, and where it belongs.
view Footer(run: Run, spot: Spot, owner: Str) {
  stack = stack_name(spot.pile, spot.cell)
  place = run.marked("No. {spot.position + 1} · sheet {spot.sheet_number} · {stack}")
  right = millimeters(run.grid.slip.width) - padding
  baseline = millimeters(run.grid.slip.height) - padding + 0.5
  size = typeset.size_for_line("{owner}    {place}", right - padding, 2.4)

  <text class="owner bold" x={padding} y={baseline} font-size={size}>{owner}</text>
  <text class="place" x={right} y={baseline} font-size={size} text-anchor="end">{place}</text>
}
