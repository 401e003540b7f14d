import ../nights/ilse

test "no room holds one of the last night's memories" {
  last_night = ilse.night.palace.memories()
  for setting in settings {
    if setting.discovery is some(found) { expect not last_night.has(found.memory) }
  }
}

test "each room has one setting" {
  expect Set.of(settings.map(setting => setting.room)).size == settings.size
}
