// The palace's rooms. It arranges them differently each night.
import json { Json }

pub table Room  | title: Str {
  guest_room    | "Guest Room"
  nursery       | "Nursery"
  library       | "Library"
  cloakroom     | "Cloakroom"
  pantry        | "Pantry"
  hall          | "Gate Hall"
  salon         | "Salon"
  balcony       | "Balcony"
  map_room      | "Map Room"
  clock_room    | "Clock Room"
  gallery       | "Gallery"
  ballroom      | "Ballroom"
  parlor        | "Parlor"
  chapel        | "Chapel"
  theater       | "Theater"
  cistern       | "Cistern"
  jetty         | "Jetty"
  orangery      | "Orangery"
  armory        | "Armory"
  aviary        | "Aviary"
  dressing_room | "Dressing Room"
  music_room    | "Music Room"
}

pub Room is Json

pub fn Room.whereabouts(self) -> Text {
  if self is :balcony | :jetty { "on the {@title}" } else { "in the {@title}" }
}
