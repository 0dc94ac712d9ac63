import system { FakeDisk }

with Fs, Disk, FileInfo, FileControl = FakeDisk.new()

fn write(path: Str, text: Str) {
  io.make_folders(as_path(path.cut_last('/').0))
  io.save(as_path(path), text)
}

fn text_at(path: Str) -> Text { io.read_text(as_path(path)) }

test "files are copied at any depth" {
  write("/shop/list", "one")
  write("/shop/due/march", "two")
  made = make("/shop", "/tmp/t")
  expect made.folder() == "/tmp/t/copy/shop" and made.left_out.is_empty()
  expect text_at("/tmp/t/copy/shop/list") == "one"
  expect text_at("/tmp/t/copy/shop/due/march") == "two"
}

test "only a path in the folder has a counterpart" {
  write("/shop/list", "one")
  made = make("/shop", "/tmp/t")
  expect made.counterpart("/shop/list") == "/tmp/t/copy/shop/list"
  expect made.counterpart("/shop") == "/tmp/t/copy/shop"
  expect made.counterpart(each("/shop2/list", "shop/list", "/", "")) is none
}

test "an argument is redirected by where it leads, and not by how it's spelled" {
  write("/shop/list", "one")
  io.make_folders("/tmp")
  make_link("/shop", at: "/tmp/alias")
  made = make("/shop", "/tmp/t")
  expect made.redirect(each("/shop/list", "/shop/../shop/list", "/tmp/alias/list"))
    == "/tmp/t/copy/shop/list"
  expect made.redirect("/shop/new") == "/tmp/t/copy/shop/new"
  expect made.redirect(each("/shop/new/deep/file", "/tmp/alias/new/deep/file"))
    == "/tmp/t/copy/shop/new/deep/file"
  expect made.redirect("/shop/new/") == "/tmp/t/copy/shop/new/"
  word = each(
    "/shop/../pid",
    "/shop2/new/file",
    "list",
    "/^INV/d",
    "/",
    "",
    "/shop/..",
    "--out=/pid",
    "old/shop/list",
    "--out=old/shop/list",
    "https://shop/list",
  )
  expect made.redirect(word) == word
}

test "only the folder's own entries in PATH are changed" {
  write("/shop/bin/send", "one")
  expect make("/shop", "/tmp/t").redirect_variable("PATH=:/usr/bin:/shop/bin::bin:")
    == "PATH=:/usr/bin:/tmp/t/copy/shop/bin::bin:"
}

test "a colon that's part of a name doesn't hide the folder" {
  write("/shop:2027/list", "one")
  io.make_folders("/tmp")
  make_link("/shop:2027", at: "/tmp/a:b:c")
  made = make("/shop:2027", "/tmp/t")
  expect made.redirect_variable("OUT={each("/shop:2027", "/tmp/a:b:c")}/new")
    == "OUT=/tmp/t/copy/shop:2027/new"
}

test "a list of paths that are all outside the folder isn't taken for one path inside it" {
  write("/shop/list", "one")
  expect make("/shop", "/tmp/t").redirect_variable("LIBS=/shop/..:/lib") == "LIBS=/shop/..:/lib"
}

test "a variable that doesn't name the folder keeps its bytes" (pieces: List<List<u8>>) {
  write("/shop/list", "one")
  bytes = concat(["NAME=", pieces.join(":/".bytes)])
  if bytes.contains("shop") { return }
  redirected = make("/shop", "/tmp/t").redirect_variable(system.decode_file_name(bytes))
  expect system.raw_name_bytes(redirected) == bytes
}

test "the copy isn't copied into itself" {
  write("/tmp/list", "one")
  made = make("/tmp", "/tmp/t")
  expect io.list_names(as_path(made.folder())) == ["list"]
}

test "writing through a link changes no real file" {
  write("/shop/due/march", "real")
  write("/share/due/march", "real")
  make_link("/shop", at: "/share/due/back")
  make_link(each("due", "/shop/due", "../shop/due", "/share/due", "../share/due"), at: "/shop/link")
  made = make("/shop", "/tmp/t")
  expect text_at("{made.folder()}/link/march") == "real"
  write("{made.folder()}/link/march", "changed")
  expect text_at("/shop/due/march") == "real" and text_at("/share/due/march") == "real"
}

test "a link above the folder, in a circle or to nothing outside it is left out" {
  write("/home/shop/list", "one")
  make_link(each("..", "/", "link", "/nowhere/file"), at: "/home/shop/link")
  made = make("/home/shop", "/tmp/t")
  expect made.left_out == ["/home/shop/link"]
  expect io.list_names(as_path(made.folder())) == ["list"]
}

table Place | path: Str {
  shop      | "/home/shop"
  due       | "/home/shop/due"
  sibling   | "/home/shop2"
  share     | "/share"
  inner     | "/share/inner"
  memory    | "/dev/shm"
}

const link_names = ["a", "b"]

const destinations = [
  "/home/shop", "/home/shop/due", "/home/shop/file", "/home/shop2", "/home", "/", "/share",
  "/share/inner", "/share/inner/file", "/share/a", "/missing", ".", "..", "../..", "../shop2", "a",
  "b", "a/b", "a/..", "file", "new", "/dev", "/dev/", "/dev/..", "/dev/shm", "/dev/fd/..",
  "/dev/null",
]

type Destination = Int where 0 <= it < destinations.size
type Links = List<(Place, Bool, Destination)> where it.size <= 8

// Writes to every file that can be reached from `folder` by that many names, and to new ones.
fn overwrite_all(folder: Str, depth: Int) fails io.Error {
  write("{folder}/new", "changed")
  for name in io.list_names(as_path(folder)) {
    path = child_of(folder, name)
    match io.stat(as_path(path))?.kind else :file {
      :char_device => {}
      :folder => if depth > 1 { overwrite_all(path, depth - 1) }
      else => io.open_to_write(as_path(path)).write_at(0, "changed")
    }
  }
}

// The name and the text of everything outside the temporary folder.
fn real_files(scratch: Str) -> List<(Text, Text)> {
  entries =
    io.walk(as_path("/"), _ => true).filter(entry => below(scratch, "/{entry.name}") is none)
  entries.map(
    entry => (entry.name, if entry.stat.kind is :file { text_at("/{entry.name}") } else { "" })
  )
}

// However an argument gives the full path of something in the folder, only the folder changes.
fn expect_arguments_name_the_copy(made: TestCopy) {
  for folder in ["", "/due"] {
    for name in ["", "/", "/.", "/file", "/a", "/b", "/new", "/newer/", "/newer/file"] {
      for option in ["", "--out=", "OUT=", "-o"] {
        expect made.redirect("{option}/home/shop{folder}{name}")
          == "{option}{made.folder()}{folder}{name}"
      }
    }
  }
}

fn expect_nothing_real_changes(links: [(Place, Str, Str)], scratch: Str) {
  for folder in [scratch, "/dev/fd"] { io.make_folders(as_path(folder)) }
  for place in Place.all { write("{place.path}/file", "real") }
  for (place, name, destination) in links {
    io.remove(as_path("{place.path}/{name}"))
    make_link(destination, at: "{place.path}/{name}")
  }

  before = real_files(scratch)
  made = make("/home/shop", scratch)
  expect_arguments_name_the_copy(made)
  overwrite_all(made.folder(), 4)
  expect text_at("{made.folder()}/due/file") == "changed"
  expect real_files(scratch) == before
}

test "wherever a link leads, writing all over the copy changes nothing real" {
  expect_nothing_real_changes([(:shop, "a", each(destinations))], each("/tmp/t", "/home/shop/t"))
}

test "nor does it with links that lead through each other" (links: Links, is_scratch_inside: Bool) {
  expect_nothing_real_changes(
    links.map(((place, is_second, to)) => (place, link_names[Int(is_second)], destinations[to])),
    if is_scratch_inside { "/home/shop/t" } else { "/tmp/t" },
  )
}

test "a full disk fails the copy" {
  write("/shop/list", "one")
  Fs.free_bytes = 0
  expect make("/shop", "/tmp/t") fails io.Error { reason: :full, .. }
}
