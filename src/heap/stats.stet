// What the collectors have done, and how long they paused the story for. Nothing here affects a
// collection, so the clock can't change what a story does.
import ./header { max_age }

// Pauses are counted by length, so a long game's record stays small and its percentiles are exact.
pub type Pauses { counts: Map<Duration, Int> = Map(), added: Int = 0 }

pub fn Pauses.add(edit self, length: Duration) {
  @counts.increment(length)
  @added += 1
}

pub fn Pauses.count(self) -> Int { @added }

// Returns the shortest length that this share of the pauses didn't exceed.
fn Pauses.percentile(self, percent: Int) -> Duration? {
  var wanted = (@count() * percent).ceil_div(100)
  for length in @counts.keys().sorted() {
    wanted -= @counts[length]
    if wanted <= 0 { return length }
  }

  none
}

fn Pauses.summary(self) -> Text {
  (some(median), some(high), some(longest)) =
    (@percentile(50), @percentile(99), @percentile(100)) else return "none"
  var total = 0s
  for length, count in @counts { total += length * count }
  "median {micros(median)}, 99% {micros(high)}, longest {micros(longest)}, total {micros(total)}"
}

// Sizes are in words.
pub data Stats {
  minor: Pauses = Pauses {},
  major: Pauses = Pauses {},
  objects: Int = 0,
  allocated: Int = 0,
  copied: Int = 0,  // by minor collections, whether promoted or not
  promoted: Int = 0,
  cards_scanned: Int = 0,
  roots_scanned: Int = 0,  // with the registers, by minor collections
  largest_heap: Int = 0,

  // Item i counts the minor collections that ran with a promotion age of i + 1.
  ages_used: [Int; max_age] = [0; max_age],
}

pub fn Stats.report(self) -> Text {
  var ages = List<Text>()
  for index, count in @ages_used {
    if count > 0 {
      ages.push("{index + 1} ({count.with_noun("time", "times")})")
    }
  }

  """
    allocated          {@objects.with_commas()} objects, {kibibytes(@allocated)}
    largest heap       {kibibytes(@largest_heap)}
    minor collections  {@minor.count().with_commas()}
      pauses           {@minor.summary()}
      survived         {kibibytes(@copied)}, of which {kibibytes(@promoted)} was promoted
      cards scanned    {@cards_scanned.with_commas()}
      promotion ages   {if ages.is_empty() { "none" } else { ages.join(", ") }}
    major collections  {@major.count().with_commas()}
      pauses           {@major.summary()}
    """
}

fn micros(length: Duration) -> Text { "{length.micros().with_commas()} us" }

pub const words_per_kibibyte = 128

fn kibibytes(words: Int) -> Text { "{words.ceil_div(words_per_kibibyte).with_commas()} KiB" }
