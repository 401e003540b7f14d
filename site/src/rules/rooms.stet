// The palace's rooms. It arranges them differently each night.
import json { Json }

pub table Room | title: Str {
  guest_room   | "Guest Room"
  nursery      | "Nursery"
  library      | "Library"
  cloakroom    | "Cloakroom"
  pantry       | "Pantry"
  hall         | "Gate Hall"
  salon        | "Salon"
  balcony      | "Balcony"
  map_room     | "Map Room"
  clock_room   | "Clock Room"
  gallery      | "Gallery"
  ballroom     | "Ballroom"
}

pub Room is Json
