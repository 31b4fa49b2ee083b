# What the scripts in test/ and slow/ share. They source this with bash, from the project's top.
# It builds the benchmark, and the first check that fails ends the script.
set -u
shopt -s inherit_errexit

# Scripts run side by side, so each has a build of its own.
readonly bench="tmp/$(basename "$0" .sh)-bench"
stet build bench/main.stet -o "$bench"

fail() {
  echo "$1" >&2
  exit 1
}

# check_mesh "THE BENCHMARK'S ARGUMENTS" NAME=VALUE…
#
# Meshes a survey, audits the mesh, and checks that other numbers of threads give the same one.
# These say what the mesh has to have:
#   triangles=N, ashore=N, stranded=N   That many of each.
#   stranded_from="FIRST to LAST"       These as its first and last stranded soundings.
#   fingerprint=HEX                     This hash of its triangles and duplicates, in any order.
# These say how to run it, and are shown with their defaults:
#   threads=4         The number of threads for the first run, which is the one that's audited.
#   same_on="1 2 3"   The other numbers of threads, if any.
#   audit=yes         Or no.
#   seconds=60        The time limit of each run, which catches work that has become quadratic.
check_mesh() {
  local survey=$1 threads=4 same_on="1 2 3" audit=--audit seconds=60 facts=()
  local setting value first fact cores other
  for setting in "${@:2}"; do
    value=${setting#*=}
    case $setting in
      triangles=* | ashore=* | stranded=*) facts+=("$value ${setting%%=*}") ;;
      stranded_from=*) facts+=("from $value") ;;
      fingerprint=*) facts+=("as a set $value") ;;
      threads=*) threads=$value ;;
      same_on=*) same_on=$value ;;
      audit=yes) audit=--audit ;;
      audit=no) audit= ;;
      seconds=*) seconds=$value ;;
      *) fail "check_mesh doesn't know $setting" ;;
    esac
  done

  first=$(STET_CORES=$threads timeout "$seconds" "$bench" $survey $audit) ||
    fail "$survey failed with STET_CORES=$threads"

  # The benchmark puts a comma or a line break between its facts.
  echo "$survey: ${first//$'\n'/, }" >&2
  for fact in "${facts[@]}"; do
    [[ ", ${first//$'\n'/, }, " == *", $fact, "* ]] || fail "$survey should give: $fact"
  done

  for cores in $same_on; do
    other=$(STET_CORES=$cores timeout "$seconds" "$bench" $survey) ||
      fail "$survey failed with STET_CORES=$cores"
    [[ $other == "$first" ]] || fail "$survey differs with STET_CORES=$cores: $other"
  done
}

# time_mesh processor|real "THE BENCHMARK'S ARGUMENTS" NAME=VALUE…
#
# Checks one run as check_mesh does, with no audit, and prints its time in milliseconds.
time_mesh() {
  local TIMEFORMAT='%3R %3U %3S' LC_ALL=C times real user system
  times=$({ time check_mesh "${@:2}" same_on= audit=no 2>&3; } 3>&2 2>&1)
  read -r real user system <<< "${times//./}"
  case $1 in
    processor) echo $((10#$user + 10#$system)) ;;
    real) echo $((10#$real)) ;;
    *) fail "time_mesh doesn't know $1" ;;
  esac
}

# check_at_most_triple MOVED_MS UNMOVED_MS
check_at_most_triple() {
  echo "$1 ms, against $2 ms unmoved" >&2
  (($1 <= 3 * $2)) || fail "that's over three times as long"
}
