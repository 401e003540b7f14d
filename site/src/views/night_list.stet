// The button that names tonight, and the list of nights and dreams that it opens.
import icons { Icon }
import widgets/dialog { Dialog }
import ../dreams/year { dream_count }
import ../game
import ../nights/nights { chapters }
import ../numbers { dream_at, number_of, read_dream_number }

pub view NightChooser() {
  var is_open = false

  fn choose(number: Int) {
    game.choose_night(number)
    @is_open = false
  }

  <button id="tonight" class="ghost" aria-haspopup="dialog" on.click={@is_open = true}>
    if dream_at(game.night_number) is none {
      <span>
        "Night {game.night_number + 1}"<span class="title">": {game.chapter.title}"</span>
      </span>
    } else {
      <span>{game.chapter.title}</span>
    }
    <Icon name={icons.chevron_down}/>
  </button>
  if @is_open {
    <Dialog aria-label="Choose a night" on.close={@is_open = false}>
      <h2>"Choose a night"</h2>
      <div class="nights">
        for number, chapter in chapters key number {
          <NightRow number={number} title={chapter.title} on.choose={choose(number)}/>
        }
        dream = game.dream_last_opened
        <NightRow
          number={number_of(dream)}
          title="Dream {dream}"
          on.choose={choose(number_of(dream))}
        />
      </div>
      <p class="count">"{game.dreams_won} of {dream_count} dreams won"</p>
      <DreamField on.choose={choose(value)}/>
      <footer><button on.click={@is_open = false}>"Close"</button></footer>
    </Dialog>
  }
}

view NightRow(number: Int, title: Str, on.choose) {
  live flames = game.flames_earned(number)
  live is_tonight = number == game.night_number

  <button
    class="plain night"
    class.tonight={@is_tonight}
    autofocus={@is_tonight}
    aria-label="{title}, {@flames} of 3 flames"
    on.click={on.choose()}
  >
    <b>
      if dream_at(number) is none { "{number + 1}" } else { <Icon name={icons.moon}/> }
    </b>
    <span>{title}</span>
    for flame in 1..=3 {
      <span class="flame" class.won={flame <= @flames}><Icon name={icons.flame}/></span>
    }
  </button>
}

view DreamField(on.choose: Int) {
  var typed = ""
  var is_refused = false

  fn go() {
    if read_dream_number(@typed) is some(dream) { return on.choose(number_of(dream)) }
    @is_refused = true
    Window.scroll_into_view("no-such-dream")
  }

  <form on.submit={go()}>
    <label for="dream-number">"Dream number"</label>
    <input
      id="dream-number"
      inputmode="numeric"
      autocomplete="off"
      aria-invalid={@is_refused}
      value={edit @typed}
      on.input={@is_refused = false}
    />
    <button>"Go"</button>
    if @is_refused {
      <p id="no-such-dream" role="alert">"Choose a dream from 1 to {dream_count}."</p>
    }
  </form>
}
