// The scenes that tests start from. Ann is always there, and if anybody is It, it's Bob.
import ./ground { Place, Spot }
import ./playground { Scene }

pub fn ann_alone(spot: Spot = Place.meadow.middle()) -> Scene {
  var scene = Scene()
  scene.put("Ann", spot)
  scene
}
