import ../nights/ilse

test "no room holds one of the last night's memories" {
  last_night = ilse.night.palace.memories()
  discoveries = settings.filter_map(setting => setting.discovery) + keepsakes
  expect discoveries.all(found => not last_night.has(found.memory))
}

test "each room has one setting" {
  expect Set.of(settings.map(setting => setting.room)).size == settings.size
}
