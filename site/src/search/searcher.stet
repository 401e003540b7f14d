// Early in the last night the search takes a couple of seconds, so it runs off the page's thread.
import worker
import ../numbers { chapter_at }
import ../rules/night { Turn }
import ./advice { Advice, advise }

// A worker's script is fetched when it's first needed, by which time the reader may be offline.
// This is a port so that a test can have that happen.
pub port Searcher {
  search(night_number: Int, turns: [Turn]) within forever -> found(Advice) | no_worker
}

pub data InWorker {}

pub InWorker is Searcher {
  fn search(self, night_number: Int, turns: [Turn]) -> Searcher.search {
    taken = turns.list()
    :found(await worker.run(() => advise(chapter_at(night_number), taken)) else return :no_worker)
  }
}

// Without a worker the page stands still while it searches, which is better than no answer. This
// gives none only if the reader has moved on.
pub fn find_advice(night_number: Int, turns: [Turn]) -> Advice? {
  match await Searcher.search(night_number, turns) {
    :found(advice) => advice
    :no_worker | :timed_out | :malformed => {
      // The first frame shows what the reader has just done, such as bringing on an ending.
      for _ in 0..2 { _ = await Window.next_frame() }
      advise(chapter_at(night_number), turns)
    }
    :canceled => none
  }
}
