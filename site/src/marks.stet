// The bottlenecks' marks on the map. Sizes are in CSS pixels.
import ./labels { Pin }
import ./results
import ./steering

pub view Marks() {
  live names =
    place_names(results.marked.map(it => steering.shown.point_of(it.place())), steering.shown.width)

  for index, bottleneck in results.marked {
    name = @names[index]
    <div
      class="mark-name"
      class.on-left={name.is_on_left}
      style.left="{name.x}px"
      style.top="{name.y}px"
    >
      {bottleneck.street}
    </div>
  }

  // These come last, so that no name covers one.
  for bottleneck in results.marked { <Pin at={bottleneck.place()} class="mark">""</Pin> }
}

// The room that's left for any street's name.
const name_width = 130.0
const name_height = 20.0

// A name runs to the left or the right from this point.
data Name { x: F64, y: F64, is_on_left: Bool }

fn Name.left(self) -> F64 {
  if @is_on_left { @x - name_width } else { @x }
}

// A name is above its mark and to the right, unless the map's edge would cut it off there. It moves
// down if it would cover a higher one.
fn place_names(marks: [(F64, F64)], map_width: F64) -> List<Name> {
  var names = marks.map(((x, y)) => Name {
    x,
    y: if y < 1.5 * name_height { y + 14.0 } else { y - 14.0 },
    is_on_left: x > map_width - name_width,
  })

  from_top = List.filled_by(names.size, k => k).sorted_by(k => names[k].y.to_int_clamped())
  for done, k in from_top {
    for higher in from_top[..done] {
      if (names[k].left() - names[higher].left()).abs() >= name_width { continue }
      names[k].y = max(names[k].y, names[higher].y + name_height)
    }
  }

  names
}
