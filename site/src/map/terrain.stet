// The land and the sea behind the river. It's only scenery.
import ../rules/basin { Basin }
import ./curve { Curve }
import ./layout { Layout }

pub view Terrain(basin: Basin, layout: Layout) {
  live valley = List
    .filled_by(basin.sea(), at => {
      Curve { from: layout.points[at], to: layout.points[basin.downstream[at]] }.path()
    })
    .join("")

  <g aria-hidden="true">
    // Each contour is the rivers' path, drawn with a narrower brush than the last.
    for level, width in [150, 108, 66] key level {
      <path class="contour edge" d={@valley} stroke-width={width + 2}/>
      <path class="contour level-{level}" d={@valley} stroke-width={width}/>
    }
    for at, place in basin.places {
      <g transform="translate({layout.points[at].x} {layout.points[at].y})">
        match place.kind {
          :headwater => {
            <path class="rock" d="M-66 16-48-16-39-2-26-28-2 16Z"/>
            <path class="snow" d="M-26-28-18-13-23-16-27-11-30-16-33-14ZM-48-16-43-8-48-10-52-8Z"/>
          }
          :farm => <path
            class="crops"
            d="M-36-21h72M-42-14h84M-45-7h90M-45 7h90M-42 14h84M-36 21h72"
          />
          :wetland => <ellipse class="marsh" rx="46" ry="25"/>
          :town | :dam => {}
        }
      </g>
    }
    for depth in 0..3 {
      <path class="sea" d={sea(layout, F64(depth) * 24.0 - 8.0)}/>
    }
  </g>
}

fn sea(layout: Layout, offshore: F64) -> Text {
  mouth = layout.points[layout.points.size - 1]
  var path = "M{layout.width + 900.0} -900", y = -900.0
  while y < layout.height + 900.0 {
    along = y - mouth.y
    x = mouth.x + offshore + 9.0 * (along / 37.0).sin() + 4.0 * (along / 15.0).sin()
    path.add("L{x.to_fixed(1)} {y}")
    y += 8.0
  }

  path + "H{layout.width + 900.0}Z"
}
