// One view of the gear: a circle for each part, and the balance point in both positions.
import ../rules/balance { Hinge, Point, extended, folded }
import ../rules/figures
import ../rules/movement { Version }
import ../rules/parts { Id }
import ../rules/plotting { Disc, Frame, Leg, Offset, Viewpoint }

const height = 260.0

// The parts in `lit` stand out from the rest, if there are any.
pub view Drawing(
  version: Version,
  viewpoint: Viewpoint,
  width: F64,
  travel: F64,
  lit: [Id] = [],
  on.pick: Id,
) {
  live design = version.design
  live lines = version.ledger.lines
  live frame = plotting.fit(plotting.reach(@design, @lines), viewpoint, width, height)
  live names = Map.of(@lines, line => (line.part.id, line.part.name))
  live track = plotting.stops().filter_map(stop => @design.load(@lines, stop).center())

  // The heaviest are drawn first, so that they hide nothing.
  live lumps =
    balance.place(@lines, @design.rates, @design.hinge, travel).sorted_by(lump => -lump.half_grams)
  live heaviest = @lumps.first()?.half_grams else 0

  // From the side the balance point is among the parts, so its labels keep clear of them. That goes
  // for both ends of the travel, so that the labels stay still while the gear folds.
  live obstacles = if viewpoint == :left { plotting.discs(@design, @lines, @frame) } else { [] }

  <svg
    class="drawing {viewpoint.name}"
    class.broad={width > height}
    viewBox="0 0 {width} {height}"
    role="img"
    aria-label="{viewpoint.title}: the parts and the balance point"
  >
    <Grid frame={@frame}/>
    for side, leg in plotting.legs(@design, @lines) key side {
      <Stick frame={@frame} hinge={@design.hinge} leg={leg} travel={travel}/>
    }
    <g class.has-lit={@lumps.any(lump => lit.has(lump.id))}>
      for lump in @lumps key (lump.id, lump.is_twin) {
        <circle
          class="lump"
          role="presentation"
          class.lit={lit.has(lump.id)}
          data-tone={lump.maturity.name}
          data-tip="{@names.get(lump.id) else ""}, {figures.kg(lump.half_grams / 2, places: 1)} kg"
          cx={@frame.x(lump.at)}
          cy={@frame.y(lump.at)}
          r={plotting.radius(lump, @heaviest)}
          on.click={on.pick(lump.id)}
        />
      }
    </g>
    if @track.first() is some(down) and @track.last() is some(up) {
      <polyline class="track" points={@frame.trace(@track)}/>
      <Mark
        frame={@frame}
        at={down}
        label="Extended"
        is_label_above={down.z > up.z}
        obstacles={@obstacles}
      />
      <Mark
        frame={@frame}
        at={up}
        label="Folded"
        is_label_above={down.z <= up.z}
        obstacles={@obstacles}
        is_folded={true}
      />
    }
    if extended < travel < folded and @design.load(@lines, travel).center() is some(moving) {
      <circle class="moving" cx={@frame.x(moving)} cy={@frame.y(moving)} r="4"/>
    }
  </svg>
}

view Grid(frame: Frame) {
  <g class="grid">
    for meters in frame.meters(frame.across, frame.width) {
      x = frame.x(Point { x: F64(meters) * 1000.0, y: F64(meters) * 1000.0 })
      <line class.axis={meters == 0} x1={x} x2={x} y1="22" y2={frame.height - 16.0}/>
      <text x={x} y={frame.height - 4.0} text-anchor="middle">"{meters}"</text>
    }
    for meters in frame.meters(frame.up, frame.height - 24.0) {
      y = frame.y(Point { z: F64(meters) * 1000.0 })
      <line x1="18" x2={frame.width} y1={y} y2={y}/>
      <text x="12" y={y + 4.0} text-anchor="end">"{meters}"</text>
    }
    <text class="caption" x="4" y="13">
      "{frame.viewpoint.title} · {frame.viewpoint.across} and Z in m"
    </text>
  </g>
}

view Stick(frame: Frame, hinge: Hinge, leg: Leg, travel: F64) {
  <polyline
    class="sweep"
    points={frame.trace([leg.pivot] + plotting.stops().map(stop => hinge.turn(leg.foot, stop)))}
  />
  <polyline class="leg" points={frame.trace([leg.pivot, hinge.turn(leg.foot, travel)])}/>
  <circle class="pivot" cx={frame.x(leg.pivot)} cy={frame.y(leg.pivot)} r="7"/>
}

// The quartered circle that engineers draw for a center of gravity.
view Mark(
  frame: Frame,
  at: Point,
  label: Str,
  is_label_above: Bool,
  obstacles: [Disc],
  is_folded: Bool = false,
) {
  live beside = Offset.beside(is_label_above)
  live offset = if obstacles.is_empty() {
    @beside
  } else {
    frame.clearest(at, is_label_above, obstacles)
  }

  <g class="mark" class.folded={is_folded} transform="translate({frame.x(at)} {frame.y(at)})">
    if @offset != @beside { <line x2={@offset.x} y2={@offset.y}/> }
    <circle r="8"/>
    <path d="M0 0H8A8 8 0 0 0 0-8ZM0 0H-8A8 8 0 0 0 0 8Z"/>
    <text
      class.below={not is_label_above}
      x={@offset.x}
      y={@offset.y + 4.0}
      text-anchor={if @offset.x < 0.0 { "end" } else { "start" }}
    >
      {label}
    </text>
  </g>
}
