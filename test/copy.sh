#!/bin/sh
# The script works on a copy, and the real files stay as they were.
set -eu
. "$(dirname "$0")/helpers.sh"

mkdir due ../share
echo real | tee due/march ../share/april "$(printf 'caf\351')" > ../share/may
ln -s "$PWD/due" inside
ln -s ../share outside
ln -s /dev/null quiet
mkfifo pipe
cat > wreck.sh <<'END'
#!/bin/sh
set -e
cd "$(dirname "$0")"
test "$(cat inside/march outside/april caf*)" = "$(printf 'real\nreal\nreal')"
test -p pipe
test -c quiet
echo changed | tee list inside/march > outside/april
rm -r outside/may due caf*
mkdir -p locked/in
chmod 500 locked
END
chmod +x wreck.sh
tar cf ../before.tar . -C .. share

for script in ./wreck.sh "$PWD/wreck.sh"; do
  check "$script" 3 list "$script"
  says 'exited with 0'
  tar cf - . -C .. share | cmp - ../before.tar
  [ -z "$(ls -A "$TMPDIR")" ] || fail "the copy was left behind"
done

check "an argument in a new folder" 3 list sh -c 'mkdir -p "$0"' "$PWD/reports/march"
says 'exited with 0'
[ ! -e reports ] || fail "the real folder was changed"

check "an argument that's a link" 3 list rm "$PWD/quiet"
says 'exited with 0'
[ -L quiet ] || fail "the real link was removed"

check "a path in an option" 3 list sort --output="$PWD/list" /dev/null
[ -s list ] || fail "the real list was emptied"

check "a folder with its slash" 3 list sh -c 'test -f "${0}march"' "$PWD/due/"
says 'exited with 0'

script bin/stamp '#!/bin/sh' 'cd "$(dirname "$0")"' 'touch stamped'
(
  PATH=$PWD/bin:$PATH
  check "a script that's found through PATH" 3 list stamp
  says 'exited with 0'
  [ ! -e bin/stamped ] || fail "the real folder was changed"
)

# However PATH names the folder, and whoever looks the script up, it's the copy that runs.
ln -s "$PWD/bin" ../alias
for entry in "$PWD/bin" "$PWD/bin/" "$PWD/due/../bin" "${PWD%/*}/alias" bin; do
  for search_path in "$entry:$PATH" "$PATH:$entry" "/missing::$entry:$PATH"; do
    for caller in '' env 'sh -c' 'bash -c'; do
      (
        PATH=$search_path
        check "$caller stamp, with $entry" 3 list $caller stamp
        says 'exited with 0'
        [ ! -e bin/stamped ] || fail "the real folder was changed"
      )
    done
  done
done

check "PWD names the copy" 3 list printenv PWD
logs "$TMPDIR/"

ln -s /dev/stderr log
check "a link to a descriptor" 3 list sh -c 'test "$(readlink log)" = /dev/stderr'
says 'exited with 0'

ln -s /dev/.. top
check "a link that only passes through /dev" 3 list sh -c "touch 'top$PWD/new'"
[ ! -e new ] || fail "the real folder was changed"
logs "left out of the test copy: $PWD/top"

ln -s .. up
check "a link that can't be copied" 3 list true
logs "left out of the test copy: $PWD/up"

# Whatever permissions the script leaves, the copy is removed, and no link is followed to do it.
mkdir -m 500 ../kept
for mode in 000 100 200 300 400 500 600; do
  for ending in 'exit 0' 'kill -TERM $PPID; sleep 60'; do
    code=3
    [ "$ending" = 'exit 0' ] || code=143
    check "mode $mode, then $ending" "$code" list sh -c '
      mkdir -p a/b/c; touch a/b/c/file; ln -s "$1" a/b/link
      chmod "$0" a/b/c/file a/b/c a/b a "$PWD" "${PWD%/*}"
      '"$ending" "$mode" "${PWD%/*}/kept"
    [ -z "$(ls -A "$TMPDIR")" ] || fail "the copy was left behind"
    [ "$(stat -c %a ../kept)" = 500 ] || fail "a real folder's permissions were changed"
  done
done
