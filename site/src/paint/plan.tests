import ../nights/two_keys

type Width = Int where 280 <= it <= 4000
type Height = Int where 150 <= it <= 1200

test "the palace and the candle fit any canvas, side by side" (width: Width, height: Height) {
  plan = Plan(two_keys.night.palace, F64(width), F64(height))
  expect 0.0 < plan.candle.x and plan.candle.right() < plan.building.x
  expect plan.building.right() <= plan.width
  expect 0.0 < plan.building.y and plan.building.bottom() <= plan.height
}
