// One night of the story: its palace, and the words that begin and end it.
import ../rules/palace { Palace }

pub data Chapter {
  title: Text,
  opening: Text,
  // This is for a guest who leaves with every memory that the night has.
  ending: Text,
  palace: Palace,
}
