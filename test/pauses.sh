#!/bin/sh
# A minor pause stays short in a world of a million things, all of them within reach.
set -eu
. "$(dirname "$0")/helpers.sh"

cat > story <<'STORY'
var stones = []
on start { for n in 1 to 1000000 { push(stones, { name: "stone" }) } }
on reach { return stones }
on "rub <it>" { for n in 1 to 1000000 { var dust = [n, n] } }
STORY
yes "rub stone" | head -n 20 | "$PROGRAM" story --stats > /dev/null 2> stats
cat stats

# The usual figure is under 1 us. Just to read a word for each thing takes several hundred.
expect_median_pause stats 50

# Nor does the next command pay for the collection, which the report wouldn't show. This usually
# takes under 1 s. To index the things again after each collection takes about a minute.
cat > story <<'STORY'
var stones = []
on start { for n in 1 to 300000 { push(stones, { name: "stone {n}" }) } }
on reach { return stones }
on "rub <it>" { for n in 1 to 25000 { var dust = [n, n] } }
STORY
started=$(date +%s)
yes "rub 7" | head -n 1000 | "$PROGRAM" story > /dev/null
seconds=$(($(date +%s) - started))
[ "$seconds" -le 15 ] || { echo "1,000 turns took $seconds s"; exit 1; }
