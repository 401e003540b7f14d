import icons { Icon }
import ./game
import ./views/columns { Columns }
import ./views/ending { Ending }
import ./views/night_list { NightChooser }
import ./views/notice { Notice }
import ./views/stage { Stage }

view Page() {
  <main class="dark">
    <Masthead/>
    <Stage key={game.night_number}/>
    if game.told.night.is_over() {
      <Ending/>
    } else {
      <Notice/>
      <Columns key={game.night_number}/>
    }
  </main>
}

view Masthead() {
  <header class="masthead">
    <h1>"One Candle, Many Selves"</h1>
    <NightChooser/>
    <p class="wax" role="status">
      <Icon name={icons.flame}/>
      <span><b>{game.told.night.wax}</b>" of {game.chapter.palace.wax} wax"</span>
    </p>
    <div class="tools">
      <button class="ghost" disabled={game.told.night.is_over()} on.click={game.ask_the_flame()}>
        <Icon name={icons.sparkles}/>
        <span>"Ask the flame"</span>
      </button>
      <button class="ghost" disabled={game.told.turns.is_empty()} on.click={game.turn_back()}>
        <Icon name={icons.undo_2}/>
        <span>"Turn back"</span>
      </button>
      <button class="ghost" disabled={game.told.turns.is_empty()} on.click={game.relight()}>
        <Icon name={icons.rotate_ccw}/>
        <span>"Relight"</span>
      </button>
    </div>
  </header>
}
