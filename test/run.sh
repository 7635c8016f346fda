#!/bin/sh
# Runs the built program, $PROGRAM, with the real C library, on the largest tubes at the tightest
# tolerance. Every tube is as wide as its host, and each pair of stays overlaps.
set -eu

tubing='"tubing": { "diameter": 500, "wall": 10 }'
cat > frame.json <<END
{
  "tolerance": 0.005,
  "order": [
    "shell", "head_tube", "seat_tube", "down_tube", "top_tube",
    "left_chainstay", "right_chainstay", "left_seatstay", "right_seatstay"
  ],
  "stack": 7000,
  "reach": 4800,
  "shell": { "width": 1200, $tubing },
  "head_tube": { "length": 1900, "angle": 73, $tubing },
  "seat_tube": { "length": 6750, "angle": 73.5, $tubing },
  "down_tube": { "above_head_tube_bottom": 700, $tubing },
  "top_tube": { "below_head_tube_top": 320, "below_seat_tube_top": 440, $tubing },
  "rear": {
    "axle_distance": 5200,
    "drop": 875,
    "spacing": 3000,
    "chainstays": { "offset": 100, "dropout": 900, $tubing },
    "seatstays": { "below_seat_tube_top": 900, "offset": 0, "dropout": 900, $tubing }
  }
}
END

"$PROGRAM" frame.json > plan

# The seat tube stands on the shell, whose radius is 250.
grep -q 'between base lines      6500.000' plan

# As printed, each of the nine templates goes once round a paper of this width, and ends on its
# starting height.
check_templates() {
  awk -v width="$1" '
    /^TEMPLATE/ { templates++; around = -1 }
    /^ +[0-9]/ {
      if (around == -1) first_height = $2
      if ($1 < around) is_backward = 1
      around = $1
      if ($1 == width && $2 == first_height && NF == 3) closed++
    }
    END { exit !(templates == 9 && closed == 9 && !is_backward) }
  ' plan
}

check_templates 1570.796

# The same frame with every mitered end oval. A 500 by 300 ellipse is 1276.350 round.
oval() { printf '{ "at": "%s", "tall": 500, "wide": 300 }' "$1"; }
sed -e "/\"seat_tube\": /s/\"wall/\"ovals\": [$(oval bottom)], &/" \
  -e "/\"down_tube\": /s/\"wall/\"ovals\": [$(oval rear), $(oval front)], &/" \
  -e "/\"top_tube\": /s/\"wall/\"ovals\": [$(oval rear), $(oval front)], &/" \
  -e "/\"chainstays\": /s/\"wall/\"ovals\": [$(oval front)], &/" \
  -e "/\"seatstays\": /s/\"wall/\"ovals\": [$(oval top)], &/" frame.json > ovals.json
"$PROGRAM" ovals.json > plan
check_templates 1276.350

# On the thickest paper, each template is wider by twice pi, and the cut list is the same.
cut_list() { sed '/^TEMPLATE/,$d' plan; }
cut_list > bare
sed 's/"stack"/"paper": 2, &/' ovals.json | "$PROGRAM" > plan
check_templates 1282.633
cut_list | cmp - bare

# The page draws all nine whole, and warns that none of them fits A4.
sed 's/0.005/1/' frame.json | "$PROGRAM" --html > page
test "$(grep -c '<svg width="1574.796mm"' page)" = 9
test "$(grep -c 'is 1570.796 mm wide, which is too wide for upright A4' page)" = 9

# A plan that couldn't be written out isn't a success.
if [ -w /dev/full ]; then
  code=0
  sed 's/0.005/1/' frame.json | "$PROGRAM" > /dev/full 2> complaint || code=$?
  test "$code" = 3
  grep -q 'the output is incomplete' complaint
fi
