// Early in the last night the search takes a couple of seconds, so it runs off the page's thread.
import worker
import ../numbers { chapter_at }
import ../rules/night { Turn }
import ./advice { Advice, advise }

// A worker's script is fetched when it's needed, by which time the reader may be offline, or the
// connection may have stalled. This is a port so that a test can go without a worker.
pub port Searcher {
  search(night_number: Int, turns: [Turn]) within forever -> found(Advice) | no_worker
}

const longest_wait_for_a_worker = 4s

// Whether a worker answers an empty job in time. It's then free for the search, which has no time
// limit, so that a long search is never taken for a stall.
fn has_worker() -> Bool {
  await race(
    () => await worker.run(() => true) else false,
    () => {
      await sleep(longest_wait_for_a_worker)
      false
    },
  )
}

pub data InWorker {}

pub InWorker is Searcher {
  fn search(self, night_number: Int, turns: [Turn]) -> Searcher.search {
    taken = turns.list()
    if not await has_worker() { return :no_worker }
    :found(await worker.run(() => advise(chapter_at(night_number), taken)) else return :no_worker)
  }
}

// Without a worker the page stands still while it searches, which is better than no answer. This
// gives none only if the reader has moved on.
pub fn find_advice(night_number: Int, turns: [Turn]) -> Advice? {
  match await Searcher.search(night_number, turns) {
    :found(advice) => advice
    :no_worker | :timed_out | :malformed => {
      // The first frame shows what the reader has just done, such as bringing on an ending.
      for _ in 0..2 { _ = await Window.next_frame() }
      advise(chapter_at(night_number), turns)
    }
    :canceled => none
  }
}
