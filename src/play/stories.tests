// Plays the sample games that are in stories/.
import /src/heap/heap { Settings }
import ./authors { wander }
import ./fixtures { never_collecting, play, play_with }
import ./plain { play_plainly }

const warren: [u8] = embed "../../stories/warren.tale"

test "a small warren plays the same as in the plain version" (seed: u32) {
  set_time_limit(120s)
  source = warren.utf8_lossy().replace("= 400", "= 9").replace("= 250", "= 6")
  commands = wander(seed)
  expect play_with(never_collecting, source, commands) == play_plainly(source, commands)
}

const lighthouse: [u8] = embed "../../stories/lighthouse.tale"
const walkthrough: [u8] = embed "../../stories/lighthouse.txt"

test "the lighthouse can be won, and lost" {
  story = lighthouse.utf8_lossy()
  expect play(story, walkthrough.utf8_lossy()).ends_with("with 21 minutes to spare.\n\nTHE END")
  expect play(story, "i\n".repeat(41)).ends_with("letters wash up on the beach.\n\nTHE END")
}

// Returns the answer to a command that's typed after this many lines of the walkthrough.
fn in_lighthouse(line_count: Size, command: Str) -> Text {
  (story, lines) = (lighthouse.utf8_lossy(), walkthrough.utf8_lossy())
  earlier = lines.lines()[..line_count].join("\n")
  settings = Settings { nursery_size: 1024, old_size: 4096 }
  before = play_with(settings, story, earlier)
  play_with(settings, story, "{earlier}\n{command}")[before.size..].trim()
}

test in_lighthouse {
  10, "unlock iron door"            => "The door groans open."
  10, "unlock the door"             => "The door groans open."
  10, "open the door"               => "The door groans open."
  10, "unlock door with iron key"   => "The door groans open."
  17, "fill lamp with the oil"      => "The oil gurgles in."
  17, "fill lamp with can of oil"   => "The oil gurgles in."
  17, "pour the oil into lamp"      => "The oil gurgles in."
  0, "unlock door"                  => "You can't do that."
  1, "unlock door with key"         => "You have no key."
  10, "unlock door with note"       => "You can't do that."
  10, "unlock door with the"        => "You can't do that."
  10, "open note"                   => "You can't do that."
  17, "fill lamp with can of paint" => "You can't do that."
  17, "pour paint into lamp"        => "I don't understand that."
}

const lighthouse_names: List<Text> = [
  "lobster pot", "herring", "note", "vast grey cat", "iron key", "iron door", "can of oil",
  "can of paint", "box of matches", "great lamp",
]

fn last_word(name: Str) -> Text { name.words().last() else "" }

// Lists the commands that fit the pattern, with each thing in each slot, called as `call` says.
fn commands_for(parts: [Str], call: fn(Str) -> Text) -> List<Text> {
  [part, ..] = parts else return [""]
  beginnings = if part[0] is '<' | '[' {
    lighthouse_names.map(name => call(name))
  } else {
    part.split('|').map(word => {
      lighthouse_names.first_where(name => last_word(name) == word).map(name => call(name))
        else Text(word)
    })
  }

  commands_for(parts[1..], call).flat_map(rest => beginnings.map(first => "{first} {rest}"))
}

// Returns the answer to each of those commands, after this many lines of the walkthrough.
fn answers_to(pattern: Str, line_count: Size, call: fn(Str) -> Text) -> Text {
  tries = commands_for(pattern.words().list(), call).join("\n/restore a\n")
  in_lighthouse(line_count, "/save a\n{tries}")
}

test "each of the lighthouse's verbs answers a full name, or `the`, as it does the bare noun" {
  set_time_limit(120s)
  (story, line_count) = (lighthouse.utf8_lossy(), each(0, 1, 6, 8, 10, 12, 13, 14, 17))
  for line in story.lines().filter(line => line.starts_with("on \"")) {
    for pattern in line.cut('{').0.split('"').list().chunks(2).filter_map(pair => pair.get(1)) {
      bare = answers_to(pattern, line_count, last_word)
      expect answers_to(pattern, line_count, name => "the {last_word(name)}") == bare
      expect answers_to(pattern, line_count, name => name) == bare
      expect answers_to(pattern, line_count, name => "the {name}") == bare
    }
  }
}
