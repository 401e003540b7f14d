// How to play.
import widgets/dialog { Dialog }
import widgets/shortcuts
import ./tools { commands }

pub view Help(on.close) {
  <Dialog class="help" aria-label="How to play" on.close={on.close()}>
    <h2 tabindex="-1" autofocus>"How to play"</h2>
    <p>
      <b>"Step both ways at a mirror, "</b>
      "and there are two of you, each with a copy of everything you had. There’s no stepping back."
    </p>
    <p>
      <b>"You all burn one candle. "</b>
      "Any action by any self uses one wax, and stepping both ways uses two. Reading is free."
    </p>
    <p>
      <b>"Rejoin in the same room, "</b>
      "and you know all that you both knew. But belongings and promises mustn’t contradict, so "
      "give things back, undo bargains, or strike the same bargain twice. Memories always stay."
    </p>
    <p>
      <b>"In the palace, "</b>
      "a star is a memory that nobody has found. A blue stair is hidden, and only a self who has "
      "come down it can go back up."
    </p>
    <p>
      <b>"Click on a room to walk there, "</b>
      "however far it is, at one wax for each door or stair. A self next door goes first, then the "
      "one who acted last, then the nearest. Point at the room to see who would go. If the wax won’t "
      "cover the whole walk, nobody moves. Straight after the click, Turn back undoes all of it, "
      "and says how many actions that is."
    </p>
    <p>
      <b>"In a dream, "</b>
      "the palace rearranges itself, and the rules stay the same. There are 365, in the list under "
      "the five nights. A number is the same dream for everyone, so you can compare your wax."
    </p>
    <shortcuts.Sheet commands={commands}/>
    <footer><button class="primary" on.click={on.close()}>"Close"</button></footer>
  </Dialog>
}
