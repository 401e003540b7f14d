import widgets/dialog { ConfirmDialog }
import widgets/shortcuts
import widgets/tooltips { Tooltips }
import ./game
import ./search/searcher { InWorker, Searcher }
import ./views/columns { Columns }
import ./views/ending { Ending }
import ./views/help { Help }
import ./views/masthead { Masthead }
import ./views/notice { Notice }
import ./views/stage { Stage }
import ./views/tools

with Searcher = InWorker {}

// No handler starts a night again unless the reader has just said yes to a question.
claim before game.relight() { dialog.confirm returned true }

view Page() {
  var listener = shortcuts.Listener()

  // A key that's held down is one press.
  fn press(key: KeyEvent) {
    tool = @listener.press(key, tools.commands) else return
    if not key.repeat { tools.use_tool(tool) }
  }

  <main class="dark" on.keydown={press(event)}>
    <Masthead/>
    <Stage key={game.night_number}/>
    if game.told.night.is_over() {
      <Ending/>
    } else {
      <Notice/>
      <Columns key={game.night_number}/>
    }
    if tools.is_help_open { <Help on.close={tools.close_help()}/> }
    <ConfirmDialog/>
    <Tooltips/>
  </main>
}
