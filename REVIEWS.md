# Reviews

## 2027-01-09, of d99c029

One small bug was found, in the tip and light of a room. None was found in the rules, or in who walks where.

### What was tried

All of it was on the released site, in Chromium.

- About 5,200 clicks and taps on rooms, 1,500 of them far walks, from random positions in nights and
  dreams, at 1280x800, 900x600 and 390x740 with touch. Each was compared with a separate model of the
  ticket: who goes and by which doors, the tip, which column comes up, no scrolling, and for a third of
  the moves, one press of Z. All agreed.
- Following the flame through night 5 and dreams 3, 93, 274 and 365, which earned three flames each time,
  and interrupting it while it thought.
- A refused reunion, Z behind each dialog, Enter held on Turn back and on Relight, and saying no to
  relighting.
- Two tabs clicking at once (15 times, and one whole walk was kept each time), a frozen tab, a tab brought
  back with the Back button, full storage (the page warns), and a save cut short.
- Moving the palace under a resting pointer.

### Bugs

**1. When the palace moves under a resting pointer, the tip and the light stay on the old room, and a
click goes to another.**

The tip and the light should be about the room that a click would go to. README.md says that pointing at a
room lights it and gives its cost, and "How to play" says "Point at the room to see who would go". In each
case below, the mouse isn't moved after it has been pointed.

| Input | The tip then says | A click then |
|-|-|-|
| At 560x500 on night 4, step both ways. Point at the middle of the Gallery, and scroll down 60 pixels with the wheel. | "Go to the Gallery", which is 1 wax | takes Amber to the Cloakroom for 2 wax, down the hidden stair |
| At 1280x800 on night 2, step both ways. Point at the middle of the Ballroom, and narrow the window to 1000. | "Go to the Ballroom (2 wax)", which is Amber's walk | takes Rose to the Cloakroom, for 1 wax |
| At 1280x800, step both ways on night 2, and then win night 1. Point at the middle of the Gate Hall, and press Tab and Enter, for "The next night". | "Go to the Gate Hall (4 wax)", and that room is lit, two rooms from the pointer | takes Amber to the Ballroom, for 2 wax |

The wrong tip lasts until the mouse moves, even after the click. Nothing is lost, since Turn back undoes
the click.

### For the owner to decide

- **A touch screen never shows a room's tip.** At 390x740, in the ticket's case 6, a tap on the Gate Hall
  with 1 wax left does nothing and gives no reason. Nor can a phone's reader see beforehand who would go,
  or for how much. Should a tap that's short of wax say so in the notice?
- **A save that's cut short loses everything, unannounced.** With the last character taken off a save that
  has all five nights won, the page opens on a fresh night 1, and the next action writes a save without the
  15 flames. The old text stays under "one-candle.unread", which the page never offers. README.md says that
  a damaged save keeps whatever can be read of it. The cut was made by hand, and no browser was seen to
  make one. Should such a save be salvaged, or at least announced?
- **A tab that has missed turns in a different night does take its action, out of sight.** Step both ways
  on night 1. Let the tab miss another's opening night 2 and stepping both ways there, and then click the
  Gate Hall. The page jumps to night 2, and night 1 is saved with Amber's walk, for 2 wax. README.md says
  that such a tab "doesn't take that action". The miss was staged by writing the save directly, and the
  frozen tab and the Back button both caught up by themselves. Should the page change, or that sentence?
