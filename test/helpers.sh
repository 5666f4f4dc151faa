# What the scripts share. This has no #! line, so it isn't run as a test.

# Plays the story $1 with the other arguments as its commands, and says so if it doesn't end well.
play_commands() {
  story=$1
  shift
  printf '%s\n' "$@" | timeout 30 "$PROGRAM" "$story" || echo "exit $?"
}

# Puts a game's output on one line, without the echoed commands.
without_echoes() { grep '^[^>]' | tr '\n' ' '; }

answers() { play_commands "$@" | without_echoes; }

# Fails if the report in the file $1 has a median minor pause of over $2 microseconds.
expect_median_pause() {
  median=$(sed -n 's/,//g; s/.*median \([0-9]*\) us.*/\1/p' "$1" | head -n 1)
  [ "$median" -le "$2" ] || { echo "the median minor pause was $median us"; exit 1; }
}
