# One Candle, Many Selves

This is a puzzle game about taking both sides of a choice, and then making them agree. Your sister went
to a ball at a dark palace a year ago, and for five nights you look for her. At a mirror you can step
both ways, and then there are two of you. Each self has its own column of prose, room, belongings and
promises, but they all burn one candle. You give back keys and undo bargains until they can rejoin, and
leave as one person with several true memories. There are also 365 dreams, in which the palace
rearranges itself.

It's a web page written in Stet, whose pages are experimental. It has been tried only in Chromium.

## Start it, and play a night

With Stet and Node 22.15 or later, run this here, and open http://127.0.0.1:8080.

    stet run --watch

A first visit opens night 1, with 20 wax. The buttons in a column are that self's *offers*, which are
the things that it can do next. An offer to walk shows just the room's name.

1. Press **Step both ways**. Now Amber is in the Nursery, Rose is in the Library, and there are 18 wax.
2. For Rose, press **Borrow the silver key**, **Unlock the diary**, **Pantry** and **Gate Hall**.
3. For Amber, press **Borrow the brass key**, **Wind the music box**, **Cloakroom** and **Gate Hall**.
   Each self now has one memory, and there are 10 wax.
4. Press **Rejoin Rose**. The page refuses: "Amber holds the brass key, but Rose holds the silver key.
   The palace lends a guest one key, and never two."
5. Press **Turn back**, in the top bar. Amber is in the Cloakroom again, and there are 11 wax.
6. For Amber, press **Give back the brass key**, **Gate Hall** and **Rejoin Rose**.
7. Press **Leave the palace**. The ending says "One person leaves, with 2 true memories", and lights all
   three flames, the last for "Every memory, on only 13 wax".

A night earns one flame for getting out, two with every memory, and three on the least possible wax. The
nights can be played in any order. To publish the game, `stet release` writes it to site/dist.

### The rules of a night

- A night begins with a whole candle and one self, who knows nothing and has only what it brought.
- Every action by any self takes one wax from the one supply, which is a whole number and never goes
  below zero. Rejoining and leaving are actions, and stepping both ways is two steps. Nobody acts once
  the wax is gone or you have left. A refused action changes nothing, so it's free.
- Any self can step left or right at a mirror, and comes out on that side with just what it had. With
  two wax left it can step both ways, there and nowhere else, and each half has just what the whole had.
- What one self does alone changes no other.
- A walk needs a door or a stair, and changes no belonging, promise or memory. A lock says who may go
  in, and anyone may go out. A hidden stair can be climbed only by a self who knows it, and the only
  walk that teaches it is coming down it.
- A *deed* is something done in a room, such as borrowing a key. It changes just the belongings,
  promises and memory that it names. A self can do it just when it's in the room, has what the deed asks
  for, wouldn't contradict itself and hasn't done it already.
- Two selves can rejoin just when they're in one room and nothing that one holds or has promised
  conflicts with anything of the other's. If they're refused, the refusal names every conflict, and no
  false one.
- The merged self stays in that room, with exactly the memories, hidden stairs, belongings and promises
  that the two had between them. The other selves are unchanged.
- No action loses a memory, and no self ever contradicts itself.
- A single self at the gate can leave if it has as many memories as the night asks for, which is at
  least two. Nobody else can.

Mirrors lead only one way, and hidden stairs are drawn blue. Each self has its own reflection of the
palace, so a coin that's carried through a mirror can be spent twice. Belongings and promises conflict
when they settle one matter in different ways, such as where the coin is. Having the same thing is
agreement, and so is having nothing to do with it.

### Clicking on the palace

A click on a room takes one action if anyone can, which is a walk from next door or stepping both ways
at its mirror. Any other click sends a self all the way there. A double click counts as one click.

- The self who acted last goes, if it's elsewhere and can walk there. Otherwise the nearest such self
  goes, and of those the leftmost. If nobody can, the click only brings up the column of someone in the
  room.
- The self takes the fewest doors and stairs that it's allowed through. Where equally short ways part,
  it takes the door that's offered higher in its column. It never steps through a mirror, does a deed or
  rejoins anyone on the way.
- The night is left just as if those doors had been taken one by one, and each counts as an action. The
  column tells of each room, and the figure goes by them.
- A walk is taken whole or not at all. If the wax won't cover it, nobody moves, even if another is
  nearer.
- If the columns of everyone in a far room have slid off the screen, even partly, a click only brings up
  the first of them.

Pointing at a room shows what a click would do now. The room lights in that self's color, the pointer is
a hand, and a tip says something like "Go to the Gate Hall (2 wax)".

- A room that's too far still lights, but there's no hand, and its tip is "There isn’t enough wax." A
  touch screen shows no tips, so a tap that's short of wax gives no reason.
- There's no light, hand or tip once the night is over, or while a click would only bring up a column.
  If the palace moves under a resting pointer, or another night opens, there's none until the pointer
  moves.

### Asking the flame

**Ask the flame** (A) is free. It gives the best next action, or offers to turn back if the night is
lost.

- At a *dead end*, where you haven't left and no self can act, it makes that offer without being asked.
  A lost night in which somebody can still act stays quiet, since noticing is part of the puzzle.
- When the candle goes out, the ending appears at once, and has the offer as soon as the flame knows how
  far. A night that was won has no such offer, even if leaving took the last wax.
- The flame thinks in a background worker, so the page stays usable for as long as that takes. If the
  worker can't be loaded, or hasn't started after four seconds, the page finds the same answer itself,
  and stands still while it does. It tries for a worker again at the next answer.

### Turning back

Turning back is free. No single click or press of a key erases more than one action, unless its button
says just how many or you've said yes to relighting.

- **Turn back** (Z) takes back one action, however long the key is held.
- Straight after a click on a far room, it takes back that whole walk, and says so, as in "Turn back 10
  actions". Where the tool is only an icon, the number sits on it. Its coming and going never moves the
  palace.
- That lasts through asking the flame, a refused reunion and a click that moves nobody. After another
  action, a reload, opening a night or a dream, or a change from another tab, it goes back door by door.
- The flame's offer, such as "Turn back 2 actions", is always about the position on the screen. It takes
  back the fewest actions that make leaving possible again, and just that many, even if that's part of a
  walk.
- A figure goes straight back, and doesn't retrace its walk.
- **Relight** (R) asks, and then starts the night again. So do an ending's "Light a new candle" and
  "Play this night again". The question goes if another tab changes the night.

### What the page shows

- A click on the palace slides the columns sideways to the self concerned, and never scrolls the page up
  or down. A refusal, the flame's answer and an ending do come into view, whatever led to them.
- All of the advised offer comes into view, and so does the flame's sentence if the window has room for
  both.
- An ending opens at its top, with all of its heading in view, and then stays where you scroll it, even
  if you choose the night that's already open.
- In a laptop's window, a column's prose gives way to its offers, down to one line, and still scrolls.
  If the offers don't fit even then, the columns scroll. A phone keeps four lines of prose.
- A figure shows each belonging that it wears or carries. A coin that's been spent isn't carried.
- A screen reader is told each occupied room once, in the order of the columns, or that you have left.

### Saves and tabs

- The browser keeps your place and your best flames in each night and dream. Playing one never changes
  them in another.
- All tabs show the same night. One that has missed another's turns in that night catches up at its next
  action, and doesn't take that action, whatever its tip or button said. One that has only missed turns
  in another night does take its action, and then shows the other night.
- A browser has no lock on its storage, so of two tabs that save within a few milliseconds, one can lose
  its turn.
- A damaged save isn't announced. It keeps whatever can be read of it, and a night is played up to its
  first bad turn. One that's cut short can't be read at all, so the page starts afresh.
- A save that names no real dream keeps whatever else it has. If it was left on that dream it opens on
  night 5, and if that was the dream last opened, the list of nights offers Dream 1.

### Dreams

All 365 are open from the start. Every rule of a night holds in them, and the buttons and questions
still say "night" or "tonight".

- The list of nights has a row for the dream last opened, and counts the dreams that have a flame.
  **Dream number** takes the digits of a number from 1 to 365, with any spaces around them or zeros
  before them. Anything else gets "Choose a dream from 1 to 365.", and the list stays open.
- **Dream on**, at the winning ending of night 5 or of a dream, opens the lowest-numbered dream with no
  flame. It's absent if there's none.
- A number always gives the same dream, on any browser or day, and in later versions of the page.
- Dream 1 has one mirror, dream 2 two, dream 3 three, dream 4 one again, and so on. No play makes a
  fifth self.
- A dream has 6 to 15 rooms, all reachable, and 2 to 5 memories, none of them night 5's. It can be won
  with every memory on exactly its least wax, and on no less. Its candle is 8 more, and at most 50.
- Nobody can leave without dividing. Carrying out every memory takes stepping both ways at every mirror,
  and giving back a belonging or undoing a promise. Getting a coin back doesn't count as that.
- No two have the same plan, whatever the rooms are called. None is drawn like another, even in mirror
  image and ignoring locks. Nor do any two connect alike by their mirrors, hidden stairs and other ways,
  wherever the rooms stand. Three mirrors barely fit in 15 rooms, so many of those dreams look related.
- The first 30 have at least ten amounts of least wax, and five of the seven matters that selves can
  disagree on. Some have locked doors, and some a deed that needs memories from two selves.
- The prose never points to a door, thing or person that the dream lacks. When a self takes a belonging
  or makes a promise, its column names every room where that can be given up, or says that there's none.
- A dream opens within a second, and the flame answers about as quickly as on night 5.

## What's proved, and what's only tested

To check it all, run `stet prove --thorough` and `stet test --thorough --scripts`, and then the two
scripts in slow/, which are only run by hand.

### Proved

**The list under "The rules of a night" is proved** for any palace and any turn, by the claims in
site/src/rules/, within the limits below. It's also proved that no turn can crash the rules, and that a
dead end is never missed or mistaken.

These are proved too, about what the page is given to show.

- **The story** follows the saved turns exactly as the rules play them, and stops early only at one that
  they refuse.
- **The columns** are one to a self, each under its own name. A self who has no part in a turn keeps its
  name and its column. The left half at a mirror keeps its name, and so does the earlier of two who
  merge.
- **The offers** include every move that the rules allow, and any reunion that they'd refuse for a
  conflict. Every other offer is marked with what's in its way.
- **A refusal** has one sentence for each conflict, with the right name beside each belonging or
  promise. "At odds with" names just the selves who are.
- **A click** takes one action just when some self can. Otherwise it sends the self that the rule above
  names, given who acted last and the routes that were found. A walk is held back just when it has more
  doors than there's wax. Any other is taken whole, and leaves the night just as its doors would one by
  one.
- **Saving** does nothing in a night whose turns the tab has missed, and otherwise keeps the new turns
  and the better count of flames. It never changes another night or dream. Opening one changes no place
  and no flame, and only opening a dream changes which was last opened.
- **Dream on** is given just the dream that its rule names.

One thing is proved of the page itself, on Stet's experimental model of a page: nothing relights a night
unless you've just said yes to a question.

The proofs stop in these places.

- They take the table of conflicts and its wording (rules/ties.stet) as given. A test lists every pair.
- The rule on locks assumes that two rooms share at most one door, and the rule on hidden stairs that no
  room is at the top of two. The claims on what the page is given cover only calls that return, and
  telling the story panics in a palace that can make a fifth self or leads to a room that it lacks.
  Tests check that no night or dream has any of these faults, or a room twice.
- Apart from relighting, they don't cover the page itself (game.stet, stay.stet and views/). That it
  finds the room under the pointer, hands the rules the right night and turns, and draws what comes back
  is only tested.

### Only tested

Nothing else is proved. The page's tests read back its text, its layout and some of the canvas's pixels,
on a desktop's screen and in part a phone's.

- **The five nights.** Each can be finished with every memory on the least wax that it names and on no
  less, and not without dividing. Counting its flames is tested, and so is the night that's played
  above.
- **Clicks.** Who takes a one-action click, and who acted last, are tested by examples. Routes are
  compared with all the ways that the offers give, at three random positions in each night and dream.
  Figures are followed along walks from random positions, and a tap is tried on a column that has slid
  off.
- **Tips.** The tip, light and hand are compared with the next click beside a wall, and from random
  positions after a scroll, a resize, another night, another tab's turns and a turn back.
- **The flame.** Its search is compared with one that tries every turn, from the start of each night, a
  sample of later positions and meetings of four selves. The starts of nights 4 and 5 are run by hand,
  in slow/least_wax.sh. The advice itself is compared on a sample from the first three nights, late in
  the last two and in twenty dreams. The flame is also asked with no worker, and on a stalled
  connection, where a quick answer has to come within six seconds and a long search mustn't be taken for
  a stall.
- **Turning back.** Each shortcut, and each button outside the columns and dialogs, is tried in the
  middle of a night, at a dead end and at both endings. Turn back is tried after random walks, and after
  a reload, another action, another night and another tab's turn. Its count is shown in nine widths of
  window. The flame's offer is taken from random dead ends of every night, and watched while you or
  another tab move on. Each way of relighting is tried, to see that it asks the right question.
- **What shows.** Columns are checked against their selves in nights played at random, and the screen
  reader's label all through the last two nights. Belongings are read off the figures. The rest is tried
  in a few sizes of window: three for the prose giving way, four for a click's slide, five for the
  advised offer after random scrolls, three for an ending reached in six ways, and a short one for a
  refusal or an answer.
- **Saves.** The tests cover two tabs at once, a tab that missed another's turns, damaged saves, a walk
  being saved whole, and an old save of every night.
- **Dreams.** All 365 are tested, and not a sample. Each least wax is found by the flame's search, and
  again by a *census*, which visits every position that play can reach. With three mirrors the census is
  run by hand, in slow/dreams.sh. That no mirror and no giving up can be skipped rests on the flame's
  search alone. The prose is searched for missing rooms, people and belongings, and for misplaced doors,
  stairs and mirrors, but not for scenery such as a hatbox. Checksums of all the puzzles and prose show
  that no dream has changed, and slow/dreams.sh checks them in JavaScript too. Reading a dream's number
  and counting those won are tested by examples.

**The speed of dreams was only measured.** Growing one takes about a six-thousandth of the work of the
flame's first answer on night 5. The slowest first answer in a dream takes 0.6 times that work, and the
slowest of 1,700 later positions, which was a lost one, took 1.5 times.

## The code

| In site/src | What it has |
|-|-|
| rules/ | Selves, the palace, routes and the night, with their claims. `Night.act` is the only way to change a night |
| nights/ | The five nights, as data. One that's added to nights.stet is checked by the same tests |
| dreams/ | What grows a dream from its seeds in year.stet. **Any change to how the dice are thrown here changes the dreams** |
| story/ | The prose, the offers, what a click means and the ending's picture of the night, all worked out from the list of turns |
| search/ | The search behind the flame's advice |
| paint/ | The picture on the canvas |
| game.stet, stay.stet | The page's state. stay.stet says what lasts only while you stay at a position, and what ends it |
| save.stet, numbers.stet | The save. It names a night or a deed by its position, so add a new one at the end of its list, and to save.tests |
| views/ | The markup. pointer.stet has all that the pointer does on the palace, and in_view.stet brings things into view |
| app.tests, page_tests/ | The tests that open the page, with a file for each rule. Other tests are beside their code |
| helpers/ | What tests share. For the page, there are tabs, saves, steps, plays, readings, canvas and screen. For any test, there are turns (with named positions), random_play and crowd (a small palace). The dreams' tests keep their own few beside them |

test/ has stalls.py, which asks the flame in the built site, in real time, while the connection stalls.
It needs Python and Chromium. slow/ has the two scripts above, which take minutes, and sieve/, which
chose the dreams' seeds.

Some code looks like a copy, and is kept apart on purpose because it checks the real thing. Don't merge
the spec functions, search/plain.tests, search/census.tests, `every_move`, `allowed_turns`, `every_way`,
`check_every_room` or `tip_for` with what they check.

The page uses Stet's look, icons, dialogs, tooltips and shortcuts. It leaves out extra/undo, because
undoing is just dropping the last saved turn. It leaves out extra/panes and widgets/tabs, because the
columns come and go with the selves and are read side by side. The dream's number is a plain field and
not a combobox, since it's typed and not looked up. The tip on a memory is a plain `title`, since it
repeats what's in the column. So is a room's, since widgets/tooltips puts a tip beside its element, and
all the rooms are one canvas.
