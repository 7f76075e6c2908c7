import ./testing/worlds { live_days }

fn picture_of(world: World) -> Text {
  var frame = ink.blank(36, 18)
  draw(edit frame, world, :aurora)
  frame.text()
}

test "a place is found again where it was drawn" {
  place = Place { latitude: each(-70.0, 0.0, 33.0), longitude: each(-45.0, 0.0, 20.0) }
  found = unproject(project(place)) else panic("it's on the disk")
  expect (found.latitude - place.latitude).abs() < 1e-9
    and (found.longitude - place.longitude).abs() < 1e-9
}

test "on every globe, the smallest picture shows all the stops" (seed: u32) {
  picture = picture_of(World(seed))
  expect Stop.all.all(stop => picture.count(stop.title.first_bytes(1)) == 1)
}

test "flocks rest in the far south at New Year, and are seen flying north in spring" {
  var world = World(1)
  expect picture_of(world).contains("vvvN") and not picture_of(world).contains("▲")
  live_days(edit world, 63)
  expect picture_of(world).contains("▲")
}
