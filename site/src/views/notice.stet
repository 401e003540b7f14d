// The line between the palace and the prose, which gives the night's goal or a refusal.
import ../game

pub view Notice() {
  <div class="notice" aria-live="polite">
    if not game.conflicts.is_empty() {
      <div class="refusal" role="alert">
        for sentence in game.conflicts { <p>{sentence}</p> }
      </div>
    } else {
      <p class="goal">{goal()}</p>
    }
  </div>
}

fn goal() -> Text {
  needed = game.chapter.palace.memories_needed
  hidden = game.chapter.palace.memories().size
  share = if needed == hidden { "{needed}" } else { "at least {needed} of tonight’s {hidden}" }
  "Leave by the gate as one person, with {share} true memories. Every action burns wax."
}
