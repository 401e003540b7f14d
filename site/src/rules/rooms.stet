// The palace's rooms. It arranges them differently each night.
import json { Json }

pub table Room | title: Str {
  guest_room   | "Guest Room"
  nursery      | "Nursery"
  library      | "Library"
  cloakroom    | "Cloakroom"
  pantry       | "Pantry"
  hall         | "Gate Hall"
}

pub Room is Json
