// What the office wants to know about its crew.
import ../rules/progress { Progress }
import ../rules/words { Word, scored_words }

// `workers` is how many have ever got the word wrong.
pub data HardWord { word: Word, workers: Int, mistakes: Int }

// The words that have been misunderstood, starting with the one that tripped the most workers.
pub fn hard_words(histories: [Progress]) -> List<HardWord> {
  tallies = scored_words.map(word => HardWord {
    word,
    workers: histories.count(history => history.record(word).misses > 0),
    mistakes: histories.sum(history => history.record(word).misses),
  })

  tallies.filter(tally => tally.mistakes > 0).sorted_by(tally => (-tally.workers, -tally.mistakes))
}
