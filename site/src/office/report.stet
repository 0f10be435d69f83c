// What the office wants to know about its crew.
import ../rules/progress { Progress }
import ../rules/words { Word, scored_words }

// `workers` is how many have ever got the word wrong.
pub data HardWord { word: Word, workers: Int, mistakes: Int }

// The words that have been misunderstood, starting with the one that tripped the most workers.
pub fn hard_words(crew_progress: [Progress]) -> List<HardWord> {
  tallies = scored_words.map(word => HardWord {
    word,
    workers: crew_progress.count(progress => progress.record(word).misses > 0),
    mistakes: crew_progress.sum(progress => progress.record(word).misses),
  })

  tallies.filter(tally => tally.mistakes > 0).sorted_by(tally => (-tally.workers, -tally.mistakes))
}
