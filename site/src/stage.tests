import ./herding/body { hollow_of }
import ./rules/chambers { Chamber }

type Pixels = Int where 1 <= it <= 8000

test "every chamber is wholly inside a window of any size" (
  width: Pixels,
  height: Pixels,
  chamber: Chamber,
) {
  stage = Stage(width, height)
  hollow = hollow_of(chamber)
  for end in [hollow.from, hollow.to] {
    point = stage.swimming_pose().to_stage(end)
    expect hollow.radius < point.x < stage.width - hollow.radius
    expect hollow.radius < point.y < stage.height - hollow.radius
    expect stage.swimming_pose().to_body(point).distance_to(end) < 0.001
  }
}
