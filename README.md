# One Candle, Many Selves

A puzzle told in parallel columns of prose, under a cutaway of a dark palace. Your sister went to a
ball here a year ago. For five nights you look for her, stepping both ways at the palace's mirrors.
Each self gets its own column, room, belongings and promises, and they all burn one candle. Give back
keys and undo bargains until they agree, rejoin them, and leave as one person with several true
memories.

It's a web page written in Stet, whose pages are experimental. It has been tried only in Chromium.

    stet run --watch    # serves it at http://127.0.0.1:8080, with Node 22.15 or later
    stet release        # writes the site to site/dist

## Playing

- Choose an action in any self's column, or click on a room to walk there.
- **Ask the flame** (A) gives the best next action, or says how far to turn back if the night is lost.
- **Turn back** (Z) takes back an action, and **Relight** (R) starts the night again.
- A night earns one flame for getting out, two with every memory, and three on the least possible wax.
- The nights can be played in any order. The browser keeps your place in each.

Where the brief was silent, the page decides as follows.

- Every action costs one wax, including rejoining and leaving. Stepping both ways is two steps.
- A refused action doesn't happen, and so costs nothing. Hints and turning back belong to the reader
  and not to a self, so they're free too.
- Each self has its own reflection of the palace, so a coin that's carried through a mirror can be
  spent twice.
- Belongings and promises conflict when they settle one matter in different ways, such as where the
  coin is. Having the same thing is agreement, and so is having nothing to do with it.
- Mirrors lead one way, and a blue stair can be climbed only by a self who has come down it. Knowing
  such a stair is pooled in a merge, as memories are.

## The rules that it keeps

**These are proved,** for any palace and any turn, by the claims in site/src/rules/.

- Every action by any self lowers the one supply of wax, which is a whole number and never goes below
  zero. Nobody acts once it's gone, and a refused action changes nothing.
- Any self can step both ways at any mirror while there are two wax left, and each half has all that
  the whole had.
- While the night lasts, two selves merge if they're in the same room and nothing that one holds or
  has promised contradicts anything of the other's, and only then.
- If two selves in one room are refused, the refusal has at least one conflict, and each is real.
- A merged self has exactly the memories, hidden stairs, belongings and promises that the two had
  between them, and the other selves are unchanged.
- What one self does alone changes no other, and no self ever contradicts itself.
- No action loses a memory. Only a single self leaves, by the gate, with as many memories as the night
  asks for, which is at least two.

It's also proved that recording a night's progress never lowers its flames.

The proofs take the table of what contradicts what (rules/ties.stet) as given.

**These are only tested.**

- The sentence that words a conflict, and all else that the page says and draws. Page tests read back
  the columns, the figures and some of the canvas's pixels, on a desktop's screen and in part a phone's.
- Each night can be finished with every memory on the least wax that it names and on no less, and can't
  be finished without dividing.
- The flame's advice is the best there is. Its search is compared with one that tries every turn, from
  the start of each night and from a sample of later positions. For the start of the last two nights
  that takes over a minute, so it's in slow/least_wax.sh, which is run by hand.
- Saving, two tabs at once, and damaged saves.

To check it all, run `stet prove --thorough` and `stet test --thorough --scripts`.

## The code

| In site/src | What it has |
|-|-|
| rules/ | Selves, the palace and the night, with their claims. `Night.act` is the only way to change a night |
| nights/ | The five nights, as data. One that's added to nights.stet is checked by the same tests |
| story/ | The prose, the offers and the closing braid, all worked out from the list of turns |
| search/ | The search behind the flame's advice |
| paint/ | The canvas |
| views/, game.stet, save.stet | The markup and the state |

The page uses Stet's look, icons, dialogs and shortcuts. It leaves out extra/undo, because a night is
saved as its list of turns and undoing is dropping the last one. It leaves out extra/panes and
widgets/tabs, because the columns come and go with the selves and are meant to be read side by side,
and widgets/tooltips, because the few tips are plain `title`s that repeat what's said elsewhere.
