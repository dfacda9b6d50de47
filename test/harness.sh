# Helpers for the shell scripts, whose site is the folder "site".

same() { [ "$1" = "$2" ] || { echo "expected '$2', but got '$1'"; exit 1; }; }

# Applies the plan that's saved in "plan", and kills it once it has begun to change the tree.
kill_plan() {
  "$PROGRAM" apply site plan > /dev/null &
  run=$!
  while [ ! -d site/oldpaths/exchange ] && kill -0 "$run" 2> /dev/null; do sleep 0.01; done
  kill -KILL "$run" 2> /dev/null || true
  wait "$run" || true
}
