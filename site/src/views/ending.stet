// How a night ended, whether at the gate or in the dark.
import browser
import icons { Icon }
import ../game
import ../nights/nights { chapters }
import ../numbers { number_of }
import ../paint/brush { fit }
import ../paint/strands { paint_braid }
import ../story/braid { braid }
import ./in_view { EndingBox, EndingHeading }
import ./notice { WayBack }
import ./tools { use_tool }

pub view Ending() {
  <EndingBox class="ending" aria-label="The end of the night">
    if game.told.night.has_left { <Escaped/> } else { <BurnedOut/> }
  </EndingBox>
}

view Escaped() {
  live known = game.chapter.palace.memories().filter(memory => game.told.night.is_known(memory))
  live missed = game.chapter.palace.memories().size - @known.size

  <div class="tale">
    <EndingHeading class="outcome" text="One person leaves, with {@known.size} true memories"/>
    <ul class="memories">
      for memory in @known { <li><b>"{memory.title}. "</b>{memory.text}</li> }
    </ul>
    <p class="moral">
      if @missed == 0 {
        {game.chapter.ending}
      } else {
        "It is all true, and it is not all of it. Behind you, the palace is still keeping "
        "{@missed.with_noun("memory", "memories")} to itself."
      }
    </p>
  </div>
  <div class="tally">
    <Braid/>
    <Honors/>
    <div class="row">
      if game.night_number + 1 < chapters.size {
        <button class="primary" on.click={game.choose_night(game.night_number + 1)}>
          "The next night"
        </button>
      } else if game.next_dream is some(dream) {
        <button class="primary" on.click={game.choose_night(number_of(dream))}>"Dream on"</button>
      }
      <button on.click={use_tool(:relight)}>"Play this night again"</button>
    </div>
  </div>
}

view Honors() {
  live flames = game.chapter.flames_for(game.told.night)
  live burned = game.chapter.palace.wax - game.told.night.wax

  <ul class="honors">
    <Honor is_won={@flames >= 1} text="Out whole, on {@burned} wax"/>
    <Honor is_won={@flames >= 2} text="Every memory"/>
    <Honor is_won={@flames >= 3} text="Every memory, on only {game.chapter.least_wax} wax"/>
  </ul>
}

view Honor(is_won: Bool, text: Str) {
  <li class.won={is_won}>
    <Icon name={icons.flame}/>
    {text}
    if not is_won { " (not yet)" }
  </li>
}

view BurnedOut() {
  live selves = game.told.night.selves.size

  <div class="tale">
    <EndingHeading class="outcome" text="The candle goes out"/>
    <p class="moral">
      if @selves == 1 {
        "You are all in one piece, but the gate needs a light to count you by."
      } else {
        "There are {@selves} of you in the dark, each quite sure of being the real one."
      }
      " The palace has room. It has taken in others this way."
    </p>
  </div>
  <div class="tally">
    <Braid/>
    // The way back may come a moment later, and mustn't move the button that's already there.
    <div class="row" aria-live="polite">
      <button class="primary" on.click={use_tool(:relight)}>"Light a new candle"</button>
      if game.hint is some(:turn_back(turns)) { <WayBack turns={turns}/> }
    </div>
  </div>
}

view Braid() {
  <figure>
    <canvas
      id="braid"
      role="img"
      aria-label="The shape of your night"
      on.mount={await keep_painted(element)}
    ></canvas>
    <figcaption>
      "The shape of your night. Each bead is an action, and each star a memory."
    </figcaption>
  </figure>
}

fn keep_painted(canvas: HTMLCanvasElement) {
  pen = canvas.get_context("2d") else return
  stretches = braid(game.chapter, game.told.turns)
  loop {
    (width, height) = fit(canvas, pen)
    paint_braid(pen, width, height, stretches, game.chapter.palace.wax)
    await Window.wait_for(["resize"])
  }
}
