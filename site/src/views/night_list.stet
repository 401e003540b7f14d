// The button that names tonight, and the list of nights that it opens.
import icons { Icon }
import widgets/dialog { Dialog }
import ../game
import ../nights/nights { chapters }

pub view NightChooser() {
  var is_open = false

  fn choose(number: Int) {
    game.choose_night(number)
    @is_open = false
  }

  <button id="tonight" class="ghost" aria-haspopup="dialog" on.click={@is_open = true}>
    <span>"Night {game.night_number + 1}"<span class="title">": {game.chapter.title}"</span></span>
    <Icon name={icons.chevron_down}/>
  </button>
  if @is_open {
    <Dialog aria-label="Choose a night" on.close={@is_open = false}>
      <h2>"Choose a night"</h2>
      <div class="nights">
        for number in 0..chapters.size { <NightRow number={number} on.choose={choose(number)}/> }
      </div>
      <footer><button on.click={@is_open = false}>"Close"</button></footer>
    </Dialog>
  }
}

view NightRow(number: Int, on.choose) {
  live flames = game.flames_earned(number)
  live is_tonight = number == game.night_number

  <button
    class="plain night"
    class.tonight={@is_tonight}
    autofocus={@is_tonight}
    aria-label="{chapters[number].title}, {@flames} of 3 flames"
    on.click={on.choose()}
  >
    <b>"{number + 1}"</b>
    <span>{chapters[number].title}</span>
    for flame in 1..=3 {
      <span class="flame" class.won={flame <= @flames}><Icon name={icons.flame}/></span>
    }
  </button>
}
