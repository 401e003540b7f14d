# Reviews

## 2027-01-09, of d99c029

One small bug was found, in the tip and light of a room. None was found in the rules, or in who walks where.

### What was tried

All of it was on the released site, in Chromium.

- About 5,200 clicks and taps on rooms, 1,500 of them far walks, from random positions in nights and
  dreams, at 1280x800, 900x600 and 390x740 with touch. Each was compared with a separate model of the
  ticket: who goes and by which doors, the tip, which column comes up, no scrolling, and for a third of
  the moves, one press of Z. All agreed.
- Following the flame through night 5 and dreams 3, 93, 274 and 365, which earned three flames each time,
  and interrupting it while it thought.
- A refused reunion, Z behind each dialog, Enter held on Turn back and on Relight, and saying no to
  relighting.
- Two tabs clicking at once (15 times, and one whole walk was kept each time), a frozen tab, a tab brought
  back with the Back button, full storage (the page warns), and a save cut short.
- Moving the palace under a resting pointer.

### Bugs

**1. When the palace moves under a resting pointer, the tip and the light stay on the old room, and a
click goes to another.**

The tip and the light should be about the room that a click would go to. README.md says that pointing at a
room lights it and gives its cost, and "How to play" says "Point at the room to see who would go". In each
case below, the mouse isn't moved after it has been pointed.

| Input | The tip then says | A click then |
|-|-|-|
| At 560x500 on night 4, step both ways. Point at the middle of the Gallery, and scroll down 60 pixels with the wheel. | "Go to the Gallery", which is 1 wax | takes Amber to the Cloakroom for 2 wax, down the hidden stair |
| At 1280x800 on night 2, step both ways. Point at the middle of the Ballroom, and narrow the window to 1000. | "Go to the Ballroom (2 wax)", which is Amber's walk | takes Rose to the Cloakroom, for 1 wax |
| At 1280x800, step both ways on night 2, and then win night 1. Point at the middle of the Gate Hall, and press Tab and Enter, for "The next night". | "Go to the Gate Hall (4 wax)", and that room is lit, two rooms from the pointer | takes Amber to the Ballroom, for 2 wax |

The wrong tip lasts until the mouse moves, even after the click. Nothing is lost, since Turn back undoes
the click.

### For the owner to decide

- **A touch screen never shows a room's tip.** At 390x740, in the ticket's case 6, a tap on the Gate Hall
  with 1 wax left does nothing and gives no reason. Nor can a phone's reader see beforehand who would go,
  or for how much. Should a tap that's short of wax say so in the notice?
- **A save that's cut short loses everything, unannounced.** With the last character taken off a save that
  has all five nights won, the page opens on a fresh night 1, and the next action writes a save without the
  15 flames. The old text stays under "one-candle.unread", which the page never offers. README.md says that
  a damaged save keeps whatever can be read of it. The cut was made by hand, and no browser was seen to
  make one. Should such a save be salvaged, or at least announced?
- **A tab that has missed turns in a different night does take its action, out of sight.** Step both ways
  on night 1. Let the tab miss another's opening night 2 and stepping both ways there, and then click the
  Gate Hall. The page jumps to night 2, and night 1 is saved with Amber's walk, for 2 wax. README.md says
  that such a tab "doesn't take that action". The miss was staged by writing the save directly, and the
  frozen tab and the Back button both caught up by themselves. Should the page change, or that sentence?

## 2027-01-09, a second review, of 7cdb7a5

Two small bugs were found, both in what comes into view on a phone. None was found in the rules, the
dreams, the flame's advice or the saves. The bug and the questions above weren't tried again, and the code
hasn't changed since.

### What was tried

The page was the released site, in Chromium. Phones were emulated, with touch.

- A separate solver tried every turn of every self, in all five nights and 365 dreams. Each least wax is
  right, nobody can leave without dividing, and no play makes a fifth self. In every dream, carrying out
  every memory takes every mirror and giving something up, which README.md says rests on the flame's
  search alone.
- The flame's answer at 1,763 positions from every night and dream, won and lost. Its next action, the
  memories out of reach and how far to turn back all agreed with the solver. The slowest took 4 seconds,
  on a busy machine.
- All 370 won in one tab, by "The next night" and "Dream on". Each earned three flames, the page didn't
  slow down as the save grew to 370 KB, and the last had no "Dream on".
- Night 1 by keyboard alone, shortcuts with modifiers, Enter held on an offer and on a way back, a double
  click on each offer of a best play of each night, and odd text in "Dream number".
- Storage that's blocked, cleared during a night, or full and then freed. The flame's worker missing, cut
  off, replaced by another page, or never arriving.
- Advice and endings in ten sizes of window, from 320x200 to 1366x650, and a refusal and the dialogs in
  three small ones.

### Bugs

**1. On a phone, the offer that the flame advises can stay mostly off the screen.**

The advised offer should come into view, as it does at most positions. README.md says that the flame's
answer comes into view, whatever led to it. Each case is at 390x740, with nothing saved for that night.

| Input | The flame advises | What shows of that offer |
|-|-|-|
| On night 5, step both ways. Amber puts on the sun mask, goes to the Dressing Room, steps left, promises to stay, goes to the Music Room and sits with the Harpist. Rose puts on the moon mask, goes to the Gallery, steps both ways, plays the Moon and gives back the mask. Ask the flame. | "Go to the Cloakroom" for Amber | 31 of its 141 pixels, which read "−1" |
| On night 1, step both ways. Amber borrows the brass key, winds the music box, goes to the Cloakroom and gives back the key. Tap the Library, to bring up Rose's column. Ask the flame. | "Go to the Gate Hall" for Amber | 70 of its 131 pixels, which read "Hall −1" |
| On night 4, ask the flame and do as it says, 20 times. Ask again. | "Go to the Ballroom" for Rose | 70 of its 133 pixels |

Another self's column stays in the middle of the screen, and on night 1, asking again didn't move it.
Following the flame through the five nights and three dreams, it happened at 2 of 174 answers, and never
at 820x1100 or 1024x768. The flame's sentence is right and does show, and the sliver can be tapped.

**2. Going from one ending to another opens the second partway down, with its heading out of sight.**

At 390x740, win night 5 and then night 4. Scroll down night 4's ending, and tap "The next night". Night 5's
ending should show from its top, since README.md says that an ending comes into view whatever led to it,
and that its heading does. It opens at "The gate lets out one person", with the heading and all five
memories scrolled away above. Scrolling up finds them.

### For the owner to decide

- **On a connection that stalls, the flame doesn't answer.** With the request for its worker's script held
  open, night 1 still said "The flame wavers, thinking…" after 70 seconds, and a burned-out ending had no
  offer to turn back after 30. Z still worked. When the request fails outright, the answer comes in a
  quarter of a second. README.md says that the flame answers even if its worker can't be loaded. The stall
  was staged. Should the page stop waiting after a few seconds?
