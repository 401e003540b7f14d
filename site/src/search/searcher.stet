// Early in the last night the search takes a couple of seconds, so it runs off the page's thread.
import worker
import ../nights/nights { chapters }
import ../rules/night { Turn }
import ./advice { Advice, advise }

// A worker's script is fetched when it's first needed, by which time the reader may be offline.
// This is a port so that a test can have that happen.
pub port Searcher {
  search(night_number: Int, turns: [Turn]) within forever -> found(Advice) | no_worker
}

pub data InWorker {}

pub InWorker is Searcher {
  fn search(self, night_number: Int, turns: [Turn]) -> Searcher.search {
    taken = turns.list()
    :found(await worker.run(() => advise(chapters[night_number], taken)) else return :no_worker)
  }
}
