// This is a second copy of `plain_names` on purpose, so that a slip in that list is caught.
const usual_commands = """
  base64 cat cksum cmp comm cp cut dd diff fold git grep gzip head install join mail mailx md5sum
  nl od paste rev rsync scp sed sha1sum sha256sum shuf sort split ssh tac tail tar tee tr uniq wc zip
  """

fn called(name: Str, script: FileId? = none) -> Command {
  Command { name, script, is_direct: false, task: 1, words: [] }
}

test "each usual command is plain, and a script with its name isn't" {
  name = each(usual_commands.words().list())
  expect called(name).is_plain()
  expect not called(name, script: FileId { device: 1, inode: 1 }).is_plain()
}

test "no plain command is left out of that test" {
  expect plain_names.words().filter(name => not usual_commands.words().has(name)) == []
}
