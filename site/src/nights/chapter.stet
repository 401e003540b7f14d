// One night of the story: its palace, and the words that begin and end it.
import ../rules/night { Night }
import ../rules/palace { Palace }

pub data Chapter {
  title: Text,
  opening: Text,
  // This is for a guest who leaves with every memory that the night has.
  ending: Text,
  palace: Palace,
  // This is the least wax on which every memory can be carried out. A test holds it to that.
  least_wax: Int,
}

// A night earns one flame for getting out, two with every memory, and three if no wax was wasted.
pub type Flames = Int where 0 <= it <= 3

pub fn Chapter.flames_for(self, night: Night) -> Flames {
  if not night.has_left { return 0 }
  if night.selves[0].memories.size < @palace.memories().size { return 1 }
  if @palace.wax - night.wax > @least_wax { 2 } else { 3 }
}
