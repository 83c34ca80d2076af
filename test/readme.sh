#!/bin/sh
# Runs each command that README.md shows after a "$", and checks that it prints what's shown below it.
set -eu

project="$(dirname "$0")/.."
cp -R "$project/examples" .
mkdir out
printf '#!/bin/sh\nexec "$PROGRAM" "$@"\n' > out/ridefare
chmod +x out/ridefare

# An example is an indented block that begins with a command. Blank lines aren't compared.
awk '/^    \$ / { in_example = 1 } /^[^ ]/ { in_example = 0 } in_example && NF { print substr($0, 5) }' \
  "$project/README.md" > shown
test -s shown

sed -n 's/^\$ //p' shown | while IFS= read -r command; do
  printf '$ %s\n' "$command"
  sh -c "$command" < /dev/null 2>&1 | grep . || true
done > printed
diff shown printed
