// Makes the copy of the working folder that the script runs in.
import file_details
import io
import system
import unix { FileControl }

// A real file or folder, and its copy.
data Root { real: Text, copied: Text }

pub type TestCopy {
  pub readonly scratch: Text,  // the temporary folder, which may be inside the one that's copied
  roots: List<Root>,           // the working folder, and then what its links lead to
  pub readonly left_out: List<Text> = [],
}
  claim @roots.size > 0 and every root in @roots { is_inside(@scratch, root.copied) }

// Whether `path` is spelled as something inside `folder`.
pub spec fn is_inside(folder: Str, path: Str) -> Bool {
  (folder.trim_suffix("/") + "/").is_prefix_of(path)
}

// Copies `original` into `scratch`, which are full paths. The copy keeps the folder's name.
pub fn make(original: Str, scratch: Str) -> TestCopy {
  claim if succeeds { result.scratch == scratch }

  // These four only write inside `scratch`, and no link leads out of it, except to a device.
  claim never uses files except [
    files.read,
    TestCopy.add_folder,
    TestCopy.add_file,
    TestCopy.add_pipe,
    TestCopy.add_link,
  ]
  claim before TestCopy.add_link(made, target, _) {
    is_inside(made.scratch, target) or is_device(target) returned true
  }

  root = Root { real: original, copied: child_of(scratch, "copy{original}") }
  var test_copy = TestCopy { scratch, roots: [root] }
  test_copy.copy_folder(root.real, root.copied)
  test_copy
}

// Lets us into every folder again, so that the copy can be removed. Call it once the script has
// ended.
pub fn TestCopy.unlock(self) { unlock_folder(@scratch) }

// What can't be unlocked is reported when it can't be removed.
fn unlock_folder(folder: Str) {
  {
    if io.stat_no_follow(as_path(folder))?.kind is not :folder { return }
    file_details.chmod(as_path(folder), 0o700)
    for name in io.list_names(as_path(folder)) { unlock_folder(child_of(folder, name)) }
  } catch io.Error(_) {}
}

pub fn TestCopy.folder(self) -> Str {
  claim is_inside(@scratch, result)

  @roots[0].copied
}

// Where the file at `path` is in the copy, if it's in a place that was copied.
pub fn TestCopy.counterpart(self, path: Str) -> Text? {
  claim if result is some(copied) { is_inside(@scratch, copied) }

  @roots.filter_map(root => below(root.real, path).map(rest => root.copied + rest)).first()
}

// Points an argument at the copy if it's the full path of something that was copied, or of a new
// file there. A script that's named by its full path may find its other files from that.
pub fn TestCopy.redirect(self, word: Str) -> Text {
  start = word.find('/') else return word
  option = word[..start]
  if not may_precede_path(option) { return word }
  option + (@copy_of(word[start..]) else return word)
}

// Does the same for each part between the colons of a variable, which is given as NAME=VALUE.
pub fn TestCopy.redirect_variable(self, variable: Str) -> Text {
  (name, some(value)) = variable.cut('=') else return variable
  by_parts = value.split(':').map(part => @redirect(part)).join(":")
  is_one_path = by_parts == value and has_colon_in_name(value)
  "{name}={if is_one_path { @redirect(value) } else { by_parts }}"
}

// Whether it's a full path whose first colon is in an existing name, as in /home/shop:2027/list.
fn has_colon_in_name(text: Str) -> Bool {
  colon = text.find(':') else return false
  path = text[..colon + text[colon..].find_or_end('/')]
  path.starts_with("/") and (io.exists(as_path(path)) catch _ { false })
}

// A path may be an option's value, as in --out=/shop/sent or -o/shop/sent.
fn may_precede_path(text: Str) -> Bool {
  text.is_empty() or text.ends_with("=") or (text.size == 2 and text.starts_with("-"))
}

// A link that's in the folder stands for itself, and one that's outside for what it leads to.
fn TestCopy.copy_of(self, path: Str) -> Text? {
  (folder, some(name)) = path.cut_last('/') else panic("a full path has a slash")
  if name != ".." and @counterpart(child_of(resolve_existing_part(folder), name)) is some(copied) {
    return copied
  }

  @counterpart(resolve_existing_part(path))
}

// Linux refuses a path that's longer than this.
const max_path_size = 4096

// Resolves as much of a full path as it can. The rest may be new, or may not be a path at all.
fn resolve_existing_part(path: Str) -> Text {
  var end = path.size
  if end > max_path_size { end = path.bytes[..max_path_size + 1].find_last('/') else 0 }
  while end > 0 {
    resolved = io.real_path(as_path(path[..end])) catch _ {
      end = path[..end].find_last('/') else 0
      continue
    }

    return if end == path.size { resolved } else { child_of(resolved, path[end + 1..]) }
  }

  path
}

// Returns the rest of `path`, from its slash on, if it's `folder` or is inside it.
pub fn below(folder: Str, path: Str) -> Str? {
  rest = try path.strip_prefix(folder.trim_suffix("/"))
  if rest.is_empty() or rest.starts_with("/") { rest } else { none }
}

fn child_of(folder: Str, name: Str) -> Text { "{folder.trim_suffix("/")}/{name}" }

// Resolves the links on the way to a file, but not the file itself if it's a link.
pub fn full_path(path: Str) -> Text {
  (folder, some(name)) = path.cut_last('/') else return child_of(io.real_path("."), path)
  child_of(io.real_path(as_path("{folder}/")), name)
}

pub fn open(path: Str) -> io.File { io.open(as_path(path)) }

// Links may lead anywhere, but the limits keep all that's written inside the temporary folder.
fn as_path(text: Str) -> Path { system.any_path(text) }

fn TestCopy.copy_folder(edit self, from: Str, to: Str) fails io.Error {
  proved require is_inside(@scratch, to)
  claim @scratch == old @scratch

  @add_folder(to)
  for name in io.list_names(as_path(from)) {
    source = child_of(from, name)
    if source == @scratch { continue }
    @copy_entry(source, child_of(to, name)) catch io.Error { reason: :denied | :missing, .. } {
      @left_out.push(source)
    }
  }
}

fn TestCopy.copy_entry(edit self, from: Str, to: Str) fails io.Error {
  proved require is_inside(@scratch, to)
  claim @scratch == old @scratch

  stat = io.stat_no_follow(as_path(from)) else fail io.error(as_path(from), :missing)
  match stat.kind {
    :folder => @copy_folder(from, to)
    :file => @add_file(from, at: to)
    :link => @copy_link(from, to)
    :pipe => @add_pipe(to)
    else => @left_out.push(from)
  }
}

// A link mustn't lead back to a real file, so what it leads to is copied too.
fn TestCopy.copy_link(edit self, from: Str, to: Str) fails io.Error {
  proved require is_inside(@scratch, to)
  claim @scratch == old @scratch

  written = system.decode_file_name(file_details.link_target(as_path(from)))
  if is_device(written) { return @add_link(written, at: to) }

  target = io.real_path(as_path(from)) catch io.Error { reason: :invalid | :not_folder, .. } {
    return @left_out.push(from)
  }

  if @counterpart(target) is some(copied) {
    @add_link(copied, at: to)
  } else if below(target, @roots[0].real) is not none {
    @left_out.push(from)  // Following a link to a folder above ours could copy the whole disk.
  } else {
    @roots.push(Root { real: target, copied: to })
    @copy_entry(target, to)
  }
}

// Whether it's a device, or one of the script's own descriptors. /dev also has real files and
// folders, such as /dev/shm.
fn is_device(path: Str) -> Bool {
  if path is "/dev/stdin" | "/dev/stdout" | "/dev/stderr" | "/dev/fd" { return true }
  if path.strip_prefix("/dev/fd/") is some(number) { return number.parse_digits(10) is not none }
  path.cut_last('/').0 == "/dev"
    and io.stat(as_path(path))?.kind is :char_device | :block_device | :socket
}

fn TestCopy.add_folder(self, at: Str) {
  proved require is_inside(@scratch, at)

  io.make_folders(as_path(at), durable: false)
}

fn TestCopy.add_file(self, from: Str, at: Str) {
  proved require is_inside(@scratch, at)

  file_details.copy_with_times(as_path(from), as_path(at), durable: false)
}

fn TestCopy.add_pipe(self, at: Str) {
  proved require is_inside(@scratch, at)

  file_details.make_pipe(as_path(at), 0o600)
}

fn TestCopy.add_link(self, target: Str, at: Str) {
  proved require is_inside(@scratch, at)

  make_link(target, at)
}

fn make_link(target: Str, at: Str) {
  (parent, some(name)) = at.cut_last('/') else panic("a full path has a slash")
  folder = io.Folder.open_to_edit(as_path(parent))
  outcome = FileControl.any_link_in(
    system.raw_name_bytes(target),
    folder.handle,
    system.raw_name_bytes(name),
  )

  if outcome is :failed(reason) { fail folder.error(name, reason) }
}
