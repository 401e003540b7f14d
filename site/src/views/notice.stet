// The line between the palace and the prose, which gives the night's goal, a refusal or a hint.
import ../game
import ../search/advice { Advice }
import ../story/offers { label }
import ./in_view { notice_id, show_advice }

pub view Notice() {
  <div id={notice_id} class="notice" aria-live="polite">
    if not game.conflicts.is_empty() {
      <div class="refusal" role="alert">
        for sentence in game.conflicts { <p>{sentence}</p> }
      </div>
    }
    // At a dead end, a refusal mustn't hide the way back.
    if game.is_flame_thinking {
      <p class="goal">"The flame wavers, thinking…"</p>
    } else if game.hint is some(hint) {
      <Hint advice={hint}/>
    } else if game.conflicts.is_empty() {
      <p class="goal">{goal()}</p>
    }
  </div>
}

view Hint(advice: Advice) {
  <p class="hint" on.mount={show_advice(advice)}>
    match advice {
      :next(turn, out_of_reach) => {
        if out_of_reach > 0 {
          "{out_of_reach.with_noun("memory is", "memories are")} out of reach now, but the gate isn’t. "
        }
        "The flame leans toward “{label(game.chapter.palace, game.told, turn.move)}”"
        if game.told.columns.size > 1 {
          " for {game.told.columns[turn.who].voice.title}."
        } else {
          "."
        }
      }
      :turn_back(turns) => {
        "The flame gutters. There is no way out from here. "
        <WayBack class="link" turns={turns}/>
      }
    }
  </p>
}

pub view WayBack(turns: Int, ...button) {
  <button ... on.click={game.turn_back(turns)}>
    "Turn back {turns.with_noun("action", "actions")}"
  </button>
}

fn goal() -> Text {
  needed = game.chapter.palace.memories_needed
  hidden = game.chapter.palace.memories().size
  share = if needed == hidden { "{needed}" } else { "at least {needed} of tonight’s {hidden}" }
  "Leave by the gate as one person, with {share} true memories. Every action burns wax."
}
