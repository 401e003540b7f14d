// The bar along the top: the night, the wax and the reader's tools.
import icons { Icon }
import ../game
import ./tools { Tool, commands, count_on, is_usable, use_tool }
import ./night_list { NightChooser }

pub view Masthead() {
  <header>
    <h1>"One Candle, Many Selves"</h1>
    <NightChooser/>
    <p class="wax" role="status">
      <Icon name={icons.flame}/>
      <span><b>{game.told.night.wax}</b>" of {game.chapter.palace.wax} wax"</span>
    </p>
    <div class="tools">
      for command in commands key command.id {
        count = count_on(command.id)
        label = count.map(actions => "{command.label} {actions} actions") else command.label
        <button
          class="ghost"
          data-tip={label}
          data-tip-keys={command.keys.upper_ascii()}
          disabled={not is_usable(command.id)}
          on.click={use_tool(command.id)}
        >
          <ToolIcon tool={command.id}/>
          <span>{label}</span>
          if count is some(actions) { <b aria-hidden="true">"{actions}"</b> }
        </button>
      }
    </div>
  </header>
}

view ToolIcon(tool: Tool) {
  <Icon
    name={match tool {
      :ask => icons.sparkles
      :turn_back => icons.undo_2
      :relight => icons.rotate_ccw
      :help => icons.book_open
    }}
  />
}
