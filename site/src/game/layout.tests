// A small world, where every place can be tried.
type Pixel = Int where -2 <= it <= 22
type Length = Int where 1 <= it <= 12
data Block { x: Pixel, y: Pixel, width: Length, height: Length }

fn Block.area(self) -> Area {
  Area { low: point(F64(@x), F64(@y)), high: point(F64(@x + @width), F64(@y + @height)) }
}

// It has to have some room on every side, which a quarter of a pixel stands for.
fn fits(low: Point, size: Point, blocks: [Block]) -> Bool {
  high = low + size
  0.0 < low.x and high.x < 20.0 and 0.0 < low.y and high.y < 16.0 and not blocks.any(block => {
    max(low.x, F64(block.x)) <= min(high.x, F64(block.x + block.width))
      and max(low.y, F64(block.y)) <= min(high.y, F64(block.y + block.height))
  })
}

test "room is found whenever there is any, and no other place is nearer" (
  wanted: Block,
  blocks: List<Block>,
) {
  (from, size) = (wanted.area().low, wanted.area().size())
  var places = List<Point>()
  for x in 0..40 {
    for y in 0..32 { places.push(point(F64(x), F64(y)) / 2.0 + 0.25) }
  }

  nearest =
    places.filter(place => fits(place, size, blocks)).min_by(place => (place - from).length())
  found = Layout(point(20.0, 16.0), blocks.map(block => block.area())).room_for(wanted.area())
  expect (found is none) == (nearest is none)
  if found is some(area) and nearest is some(place) {
    expect fits(area.low, size, blocks) and (area.size() - size).length() < 0.001
    expect (area.low - from).length() <= (place - from).length()
  }
}
