# One Candle, Many Selves

A puzzle told in parallel columns of prose, under a cutaway of a dark palace. Your sister went to a
ball here a year ago. For five nights you look for her, stepping both ways at the palace's mirrors.
Each self gets its own column, room, belongings and promises, and they all burn one candle. Give back
keys and undo bargains until they agree, rejoin them, and leave as one person with several true
memories. After the five nights, or before them, there are 365 dreams.

It's a web page written in Stet, whose pages are experimental. It has been tried only in Chromium.

    stet run --watch    # serves it at http://127.0.0.1:8080, with Node 22.15 or later
    stet release        # writes the site to site/dist

## Playing

- Choose an action in any self's column, or click on a room to walk there, however far it is. A click on
  the palace slides the columns sideways to the self concerned, and never scrolls the page up or down. A
  refusal, the flame's answer and an ending do come into view, whatever led to them.
- **Ask the flame** (A) gives the best next action, or says how far to turn back if the night is lost. All
  of the advised offer comes into view, and so does the flame's sentence if the window has room for both.
- The flame thinks in a worker, so the page stays usable for as long as that takes. If the worker can't be
  loaded, or hasn't started after four seconds, the page finds the same answer itself, and stands still
  while it does. It tries for a worker again at the next answer.
- When the rules allow no self any action, the flame says how far to turn back without being asked. A
  lost night in which somebody can still act stays quiet, since noticing is part of the puzzle.
- When the candle goes out, the ending appears at once, and offers to turn back as soon as it knows how
  far. A night that was won has no such offer, even if leaving took the last wax.
- An ending opens at its top, with all of its heading in view, and then stays where you scroll it. Choosing
  the night that's already open doesn't open its ending again.
- An offer to turn back is always about the night and the position on the screen. It takes back the
  fewest actions that bring back a position from which the guest can still leave.
- **Turn back** (Z) takes back one action, however long the key is held. Straight after a click on a far
  room, it takes back that whole walk, and says so, as in "Turn back 10 actions". Where the tool is only an
  icon, the number sits on it. The count's coming and going never moves the palace.
- **Relight** (R) asks, and then starts the night again. So do an ending's "Light a new candle" and "Play
  this night again". No single click or press of a key erases more than one action, unless its button
  says just how many or you've said yes to that question.
- A screen reader is told each occupied room once, in the order of the columns, or that you have left.
- A night earns one flame for getting out, two with every memory, and three on the least possible wax.
- The nights can be played in any order. The browser keeps your place in each.
- All tabs show the same night. One that has missed another's turns in that night catches up at its next
  action, and doesn't take that action, whatever its tip or button said. The question about relighting goes
  if another tab changes the night.
- A damaged save keeps whatever can be read of it, unless it's cut short, and isn't announced. A night is
  played up to its first bad turn.
- A refused reunion doesn't happen, so it isn't an action and costs nothing.
- A figure shows each belonging that it wears or carries. A coin that's been spent isn't carried.
- In a laptop's window, a column's prose gives way to its offers, down to one line, and still scrolls.
  If the offers don't fit even then, the columns scroll. A phone keeps four lines of prose.

Where the brief was silent, the page decides as follows.

- Every action costs one wax, including rejoining and leaving. Stepping both ways is two steps.
- Like a refused reunion, any refused action is free. Hints and turning back belong to the reader and not
  to a self, so they're free too.
- Each self has its own reflection of the palace, so a coin that's carried through a mirror can be
  spent twice.
- Belongings and promises conflict when they settle one matter in different ways, such as where the
  coin is. Having the same thing is agreement, and so is having nothing to do with it.
- Mirrors lead one way, and a blue stair can be climbed only by a self who has come down it. Knowing
  such a stair is pooled in a merge, as memories are.

## Walking to a far room

A click on a room takes one action if anyone can: a walk from next door, or stepping both ways at its
mirror. Any other click sends a self all the way there, in a night or a dream.

- It sends the self who acted last, if that self is elsewhere and can walk there. Otherwise it sends the
  nearest who is elsewhere and can, and of those the leftmost. If nobody can, it only brings up the
  column of someone who's in the room.
- The self takes the fewest doors and stairs that it's allowed through, at one wax each. Between equally
  short ways, it takes the door that's offered higher in its column, where they part. It never steps
  through a mirror, does a deed or rejoins anyone on the way.
- The night is left just as if those doors had been taken one by one, and each counts as an action. The
  self's column tells of each room, and its figure goes by them.
- Pointing at the room lights it in that self's color, with a tip such as "Go to the Gate Hall (2 wax)".
- A walk is taken whole or not at all. If the wax won't cover that self's walk, nobody moves, even if
  another is nearer, and the tip reads "There isn’t enough wax."
- If the columns of everyone in a far room have slid off the screen, even partly, a click only brings up
  the first of them.
- Straight after the click, one press of Turn back or Z undoes the walk, and the tool says how many
  actions that is. After a reload or another action, turning back goes door by door.

Where the ticket was silent, the page decides as follows.

- A room that's too far for the wax still lights, to show whose walk that is, but the pointer isn't a
  hand. A room has no light and no tip once the night is over, or while a click would only bring up a
  column.
- A tip, a light or a hand is about what a click would do now. If the palace moves under a resting pointer,
  or another night opens, there's none until the pointer next moves. A double click counts as one click.
- Asking the flame, a refused reunion and a click that moves nobody aren't actions, so the walk can still
  be undone whole after them. It can't after opening a night or a dream, or a change from another tab.
- An offer such as "Turn back 2 actions" takes back just that many, even if that's part of a walk.
- When a walk is taken back, the figure goes straight back, as it does for any other actions.

## Dreams

In a dream the palace rearranges itself. There are 365, all open from the start, and every rule of a
night holds in them.

- A number always gives the same dream, on any browser or day, and in later versions of the page.
- Dream 1 has one mirror, dream 2 two, dream 3 three, dream 4 one again, and so on. No play makes a
  fifth self.
- A dream has 6 to 15 rooms, all reachable, and 2 to 5 memories, none of them night 5's. It can be won
  with every memory on exactly its least wax, and on no less. Its candle is 8 more, and at most 50.
- Nobody can leave without dividing. Carrying out every memory takes stepping both ways at every mirror,
  and giving back a belonging or undoing a promise. Getting a coin back doesn't count as that.
- No two have the same plan, whatever the rooms are called. None is drawn like another, even in mirror
  image and ignoring locks. Nor do any two connect alike by their mirrors, hidden stairs and other ways,
  wherever the rooms stand. Three mirrors barely fit in 15 rooms, so many of those dreams look related.
- The first 30 have at least ten amounts of least wax, and five of the seven quarrels. Some have locked
  doors, and some a deed that needs memories from two selves.
- The prose never points to a door, thing or person that the dream lacks. When a self takes a belonging
  or makes a promise, its column names every room where that can be given up, or says that there's none.
- The list of nights has a row for the dream last opened, and counts the dreams that have a flame.
  **Dream number** takes the digits of a number from 1 to 365, with any spaces around them or zeros
  before them. Anything else gets "Choose a dream from 1 to 365.", and the list stays open.
- **Dream on**, at the winning ending of night 5 or of a dream, opens the lowest-numbered dream with no
  flame. It's absent if there's none.
- The browser keeps your place and your best flames in each. Playing one dream or night never changes
  them in another.
- A save that names no real dream keeps whatever else it has. If it was left on that dream it opens on
  night 5, and if that was the dream last opened, the list's row has Dream 1.
- The buttons and questions that say "night" or "tonight" say so in a dream too.
- A dream opens within a second, and the flame answers about as quickly as on night 5.

## Limits

- A touch screen shows no tips, so a tap that's short of wax gives no reason.
- A save that's cut short can't be read at all, and the page starts afresh, unannounced.
- A tab that has only missed turns in another night does take its action, and then shows the other night.

## The rules that it keeps

**These are proved,** for any palace and any turn, by the claims in site/src/rules/.

- A night begins with a whole candle and one self, who knows nothing and has only what it brought.
- Every action by any self takes one wax from the one supply, or two for stepping both ways. The supply
  is a whole number and never goes below zero. Nobody acts once it's gone or the guest has left, and a
  refused action changes nothing. No turn can crash the rules.
- Any self can step both ways at any mirror while there are two wax left, and nowhere else. Each half
  has just what the whole had.
- Any self can step one way at any mirror. It comes out on that side with all that it had, and nothing
  more.
- A walk needs a door, and changes no belonging, promise or memory. Where one door joins two rooms,
  anyone may go out by it and its lock says who may go in, and the only way that the walk teaches is
  back into a room that it leaves by a hidden stair.
- A deed changes just the belongings, promises and memory that it names. A self can do it if it's in
  the room, has what the deed asks for, wouldn't contradict itself and hasn't done it already, and only
  then.
- While the night lasts, two selves merge if they're in the same room and nothing that one holds or
  has promised contradicts anything of the other's, and only then.
- If two selves in one room are refused, the refusal has every conflict between them, and each is real.
- A merged self is in the same room, with exactly the memories, hidden stairs, belongings and promises
  that the two had between them, and the other selves are unchanged.
- What one self does alone changes no other, and no self ever contradicts itself.
- No action loses a memory. A single self at the gate can leave with as many memories as the night asks
  for, which is at least two, and nobody else can.
- The list of moves from which the offers are made has every allowed move.
- A position counts as a dead end just when the guest hasn't left and the rules refuse every turn.

**So are these,** about what the page is given to show, by the claims in site/src/story/, save.stet and
numbers.stet.

- The story follows the saved turns exactly as the rules play them, and stops early only at a turn that
  the rules refuse.
- There's one column for each self, under a name that no other has. A self who has no part in a turn
  keeps its name and its column. The left half at a mirror keeps its name, and so does the earlier of
  two who merge.
- Every move that the rules allow a self is offered to it, and so is a reunion that they'd refuse for a
  conflict. Any other offer has an obstacle.
- A refused reunion gets a sentence for every conflict, with the right name beside each belonging or
  promise, and no other sentence. "At odds with" names just the selves who are.
- A click on a room is one action just when some self can walk in from next door, or step both ways
  there. Who takes it, when several could, is only tested.
- A click on a far room sends the self who acted last, if a route was found for it. Otherwise it sends
  the one with the shortest route, and of those the leftmost. Keeping track of who acted last is only
  tested, and so is finding each self's shortest route.
- A walk is called too far just when it has more doors than there's wax.
- Any other far walk is taken whole, and leaves the night just as taking its doors one by one would. The
  self ends in that room, for one wax a door, with the same belongings, promises and memories. No other
  self changes, and nobody divides, merges or leaves.
- A tab saves nothing in a night if it has missed turns in that same night. Otherwise the save keeps the
  new turns and the better count of flames. Saving one night or dream never changes another.
- Opening a night or a dream changes no place and no flame, and only opening a dream changes which one
  was last opened.
- The dream that's found for "Dream on" is the lowest-numbered with no flame, and there's none only if
  all 365 have one.

**And this,** about the page itself, by the claim in app.stet. It rests on Stet's experimental model of
a page.

- Nothing relights a night unless the reader has just said yes to a question. That it's the right
  question, and that turning back erases no more than it says, is only tested.

**Where the proofs stop.**

- They take the table of what contradicts what, and its wording (rules/ties.stet), as given. A test
  lists every pair that contradicts.
- The second list is about calls that return. `tell` panics in a palace that can make a fifth self, or
  that leads to a room it doesn't have. Tests check that no night or dream does either, and that
  none has a room twice or two doors between the same rooms.
- A hidden stair is known by the room at its top, so if a room had two, coming down one would open
  both. A test checks that no night or dream has such a room.
- Apart from the claim on relighting, they don't cover the page itself (game.stet and views/). That it
  finds the room under the pointer, hands the rules the right night and turns, and draws what comes
  back, is only tested.

**These are only tested.**

- The prose in each column, the offers' labels, and all that the page draws. Nights are played at
  random to check that a column tells of its own self's room and memories. Page tests read back the
  columns, the figures and some of the canvas's pixels, on a desktop's screen and in part a phone's.
- Each night can be finished with every memory on the least wax that it names and on no less, and can't
  be finished without dividing.
- All that's said above of what a dream is. Each of the 365 is tested, and not a sample. Its least wax is
  found by the flame's search, and again by a census of every position.
  For dreams with three mirrors the census takes minutes, so it's in slow/dreams.sh, which is run by
  hand. That no mirror and no giving up can be skipped rests on the flame's search alone.
- A dream's prose is searched for the names of the rooms, people and belongings that it lacks, and for
  any door, stair or mirror that isn't where it says. Scenery, such as a hatbox, isn't checked.
- A number still gives the same dream. A test has a digest of all their puzzles, and another of their
  prose, and slow/dreams.sh checks both in JavaScript.
- Reading a dream's number, and counting the dreams that are won.
- The belongings on a figure, and that the prose gives way, in three sizes of window.
- How many flames a night earns.
- The flame's advice is the best there is. Its search is compared with one that tries every turn, from
  the start of each night, from a sample of later positions, and from meetings of four selves. For the
  start of the last two nights that takes over a minute, so it's in slow/least_wax.sh, which is run by
  hand. The advice itself, and how far it turns back, is compared on the first three nights, late in
  the last two, and in twenty dreams.
- The page offers a way back at a dead end, and taking it lands on the latest position with a way out.
  That's tried on dead ends drawn at random from every night, and while the reader or another tab moves
  on during the search.
- A route is the shortest that the self is allowed, and takes the higher offer at a tie. In every night
  and dream, at three positions drawn at random, it's compared with all the ways that the offers give.
- A far room's tip and light, that the page saves all of a walk or none, and that a tap only brings up a
  column that has slid off.
- A tip, a light or a hand is true of the next click. That's tried beside a wall, and after a scroll, a
  resize, another night, another tab's turns and a turn back, from positions drawn at random.
- Turning back straight after a walk, and after a reload, another action, another night or another tab's
  turn, and in a tab that slept.
- A figure goes by each room of its walk, from positions drawn at random in nights and dreams.
- No click or held key erases more than one action, unless its button says just how many. Each shortcut,
  and each button outside the columns and dialogs, is tried in the middle of a night, with nobody able
  to act, and at both endings. Turn back and Z are also tried after walks that are drawn at random.
- Turn back's count doesn't move the palace, in nine widths of window.
- A click on the palace scrolls only sideways, in four sizes of window.
- A refusal, the flame's answer and an ending's heading come into view in a short window, and the flame
  answers even if its worker can't be loaded.
- On a stalled connection a quick answer comes within six seconds, asked for or not, and a long search isn't
  taken for a stall. test/stalls.py tries those on the built site, in real time.
- An ending opens at its top and stays where it's scrolled, by six ways of coming to it, in three sizes of
  window.
- The advised offer shows whole, with its sentence if both fit, after scrolls that are drawn at random in
  five sizes of window.
- The palace's label, all through the last two nights.
- Saving, two tabs at once, a tab that slept, and damaged saves. A browser has no lock on its storage, so
  of two tabs that save within a few milliseconds, one can still lose its turn.
- An old save still means the same. A save names a night and a deed by its position, so
  site/src/save.tests lists what's at each one, and replays an old save of every night. Add a new night
  or deed at the end of its list, and to that test.

**The speed of dreams was only measured.** Growing one takes no search, and about a six-thousandth of
the work of the flame's first answer on night 5. The slowest first answer in any dream takes 0.6 times
that work. The slowest of 1,700 later positions, which was a lost one, took 1.5 times.

To check it all, run `stet prove --thorough` and `stet test --thorough --scripts`.

## The code

| In site/src | What it has |
|-|-|
| rules/ | Selves, the palace, routes and the night, with their claims. `Night.act` is the only way to change a night |
| nights/ | The five nights, as data. One that's added to nights.stet is checked by the same tests |
| dreams/ | What grows a dream from its seeds: a plan, then a puzzle, then the words. year.stet has the seeds, which slow/sieve chose. **Any change to how the dice are thrown here changes the dreams** |
| story/ | The prose, the offers, what a click means and the closing braid, all worked out from the list of turns |
| search/ | The search behind the flame's advice |
| paint/ | The canvas |
| views/, game.stet, save.stet, numbers.stet | The markup and the state |

The page uses Stet's look, icons, dialogs, tooltips and shortcuts. It leaves out extra/undo, because a
night is saved as its list of turns and undoing is dropping the last one. It leaves out extra/panes and
widgets/tabs, because the columns come and go with the selves and are meant to be read side by side.
The dream's number is a plain field and not a combobox, since it's typed and not looked up.
The tip on a memory is a plain `title`, since it repeats what's in the column. So is a room's, since
widgets/tooltips puts a tip beside its element, and all the rooms are one canvas.
