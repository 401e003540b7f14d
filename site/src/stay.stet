// What lasts only while the reader stays at a position, and what ends each part of it.
import ./rules/night { Turn }
import ./search/advice { Advice }

pub type Flame = unasked | asked | answered(Advice)

// `refused` is a reunion. `doors_walked` counts those of the far walk that led here. None of this
// is saved, so after a reload a walk's doors are actions like any others.
pub data Stay { refused: Turn? = none, flame: Flame = :unasked, doors_walked: Int? = none }

// The reader has `moved_on` at an action, a turn back or a relighting, at opening a night, even the
// one that's open, and at any change that another tab makes to the save.
pub type Event = moved_on | walked(doors: Int) | refused(Turn) | asked | answered(Advice)

// `at_rest` is the flame as the reader would find it on coming to this position.
pub fn Stay.after(self, event: Event, at_rest: Flame) -> Stay {
  match event {
    :moved_on => Stay { refused: none, flame: at_rest, doors_walked: none }
    :walked(doors) => Stay { refused: none, flame: at_rest, doors_walked: doors }
    :refused(turn) => Stay { refused: turn, flame: at_rest, doors_walked: @doors_walked }
    :asked => Stay { refused: none, flame: :asked, doors_walked: @doors_walked }
    :answered(advice) => Stay { ..self, flame: :answered(advice) }
  }
}
