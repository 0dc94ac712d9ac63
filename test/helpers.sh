# Helpers for the scripts in this folder, which each start in an empty one.
# A case works in shop/, and what the program printed goes to $out and $err, beside that.
out=$PWD/out
err=$PWD/err
mkdir shop tmp
export TMPDIR="$PWD/tmp"
cd shop
printf 'INV-%s\n' 1 2 3 4 5 > list

# Root may inspect any process and change any folder, and the program has to work for people who
# may not.
rights=-sys_ptrace,-dac_override,-dac_read_search
unprivileged=
if [ "$(id -u)" = 0 ]; then unprivileged="setpriv --bounding-set=$rights --inh-caps=$rights"; fi

fail() {
  printf '%s: %s\n' "$case" "$1"
  cat "$out" "$err"
  exit 1
}

# check CASE CODE ARGUMENT... runs the program, and checks its exit code.
check() {
  case=$1 expected_code=$2 code=0
  shift 2
  timeout -k 5 100 $unprivileged "$PROGRAM" "$@" > "$out" 2> "$err" < /dev/null || code=$?
  [ "$code" = "$expected_code" ] || fail "expected exit code $expected_code, but got $code"
}

says() { grep -qF -- "$1" "$out" || fail "expected the report to say '$1'"; }
logs() { grep -qF -- "$1" "$err" || fail "expected standard error to say '$1'"; }
never_says() { ! grep -qF -- "$1" "$out" || fail "didn't expect the report to say '$1'"; }

# Compares the whole report with standard input.
prints() { diff - "$out" || fail "expected another report"; }

# script FILE LINE... writes a script that can be run.
script() {
  mkdir -p "$(dirname "$1")"
  (shift; printf '%s\n' "$@") > "$1"
  chmod +x "$1"
}
