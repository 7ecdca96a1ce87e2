import ../rules/geometry { point }
import ./layout { Area, Layout }

fn area(left: F64, top: F64, right: F64, bottom: F64) -> Area {
  Area { low: point(left, top), high: point(right, bottom) }
}

// Roughly the page's sign, toolbar, hint and controls, on a phone each way up and in two windows.
pub const layouts: List<Layout> = [
  Layout(point(360.0, 640.0), [
    area(8.0, 8.0, 223.0, 109.0), area(310.0, 8.0, 352.0, 178.0), area(8.0, 462.0, 352.0, 508.0),
    area(10.0, 526.0, 350.0, 630.0),
  ]),
  Layout(point(640.0, 320.0), [
    area(8.0, 8.0, 380.0, 62.0), area(462.0, 8.0, 632.0, 50.0), area(8.0, 272.0, 340.0, 314.0),
    area(346.0, 244.0, 632.0, 314.0),
  ]),
  Layout(point(641.0, 481.0), [
    area(14.0, 14.0, 284.0, 178.0), area(457.0, 14.0, 627.0, 56.0),
    area(287.0, 299.0, 627.0, 345.0), area(287.0, 363.0, 627.0, 467.0),
  ]),
  Layout(point(1100.0, 700.0), [
    area(14.0, 14.0, 284.0, 178.0), area(916.0, 14.0, 1086.0, 56.0),
    area(746.0, 518.0, 1086.0, 564.0), area(746.0, 582.0, 1086.0, 686.0),
  ]),
]
