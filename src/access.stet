// Keeps who may use an empty folder when the books take its place.
//
// `file_trees.save_tree_with` builds a tree out of sight, and renames it over the folder, so that
// it appears whole. That would lose the folder's group, mode and access lists, so they're given to
// the tree while it's being built.
//
// Careful: std doesn't hand out that tree, so `open_unfinished_tree` finds it by how std lays it
// out inside. That isn't promised, and the ports that it uses are experimental. Check it whenever
// Stet is updated, by running runs/saving.tests and test/access.py. If the tree can't be found,
// every empty folder is refused, though a new one still works.

import file_details
import io
import system { Disk, OpenFile }
import unix { FileControl, FileInfo }

// The tree can't be made to let in just those whom the folder does, so it mustn't be saved.
pub data NotKept {}

// The lists are by name. A folder has one for itself, and one that it passes on to new files.
type Access { user: Int, group: Int, mode: Int, lists: Map<Text, List<u8>> }

fn Access.of(folder: OpenFile) -> Access {
  names = file_details.attributes(folder) catch io.Error { reason: :unsupported, .. } { [] }
  var lists = Map<Text, List<u8>>()
  for name in names.filter(name => name.starts_with("system.")).map(name => name.utf8_lossy()) {
    :ok(list) = FileInfo.get_attribute(folder, name) else fail NotKept {}
    lists[name] = list
  }

  found = file_details.metadata_of(folder)
  Access { user: found.user, group: found.group, mode: found.mode, lists }
}

// Someone who may enter a folder but not list it could still guess the names of the books.
fn may_only_enter(rights: Int) -> Bool { rights & 0o5 == 0o1 }

// The tree gets the folder's mode while it's still empty. Its owner then has to list it, enter it
// and write in it, to fill it, to move it into place, or to remove it after a failure.
fn Access.lets_owner_fill(self) -> Bool { @mode & 0o700 == 0o700 }

// After a header of 4 bytes, each entry of a list has 8, and the third holds its rights.
fn Access.lists_one_who_may_only_enter(self) -> Bool {
  list = @lists.get("system.posix_acl_access") else return false
  list[4..].chunks(8).any(entry => may_only_enter(entry[2]))
}

// Call this before anything is added to the tree that's being saved at `out`, so that its files
// inherit what they would in the folder. Returns that tree, or none if there's no folder yet.
pub fn pass_on(out: Path) -> OpenFile? fails NotKept {
  // Neither this nor `confirm_and_restrict` adds, writes or removes a file.
  claim never uses files except [
    files.read,
    open_in,
    file_details.copy_permissions,
    file_details.set_metadata,
    FileControl.set_attribute,
  ]

  {
    folder = try open_if_any(out)
    wanted = Access.of(folder)
    if not wanted.lets_owner_fill() or wanted.lists_one_who_may_only_enter() { fail NotKept {} }

    tree = open_unfinished_tree(out)
    if not file_details.copy_permissions(folder, tree) { fail NotKept {} }

    // That doesn't copy the list for new files, or the set-group-ID and sticky bits. Setting an
    // empty list removes one that the tree got from the folder above.
    copied = Access.of(tree)
    for name in Set.of(wanted.lists.keys() + copied.lists.keys()) {
      :done = FileControl.set_attribute(tree, name, wanted.lists.get(name) else [])
        else fail NotKept {}
    }

    if copied.mode != wanted.mode { file_details.set_metadata(tree, mode: wanted.mode) }
    tree
  } catch io.Error(_) {
    fail NotKept {}
  }
}

// Call this once the tree is filled, with what `pass_on` returned. It confirms that the tree still
// matches the folder, which may have been made or changed meanwhile, and then restricts the folders
// inside the tree.
pub fn confirm_and_restrict(out: Path, tree: OpenFile?) fails NotKept {
  claim never uses files except [files.read, open_in, file_details.copy_permissions]

  {
    folder = open_if_any(out) else return
    top = tree else fail NotKept {}
    wanted = Access.of(folder)
    if Access.of(top) != wanted { fail NotKept {} }
    restrict_inner_folders(top, folder, wanted.mode)
  } catch io.Error(_) {
    fail NotKept {}
  }
}

// Those whom the folder's mode lets only enter it are stopped at the ones inside the tree. Those
// get the folder's permissions, less all of that group's or of everyone else's.
fn restrict_inner_folders(tree: OpenFile, folder: OpenFile, mode: Int) {
  group_bits = if may_only_enter(mode >> 3) { 0 } else { 0o070 }
  other_bits = if may_only_enter(mode) { 0 } else { 0o007 }
  mask = 0o700 | group_bits | other_bits
  if mask == 0o777 { return }
  for inner in open_subfolders(tree) {
    if not file_details.copy_permissions(folder, inner, mask) { fail NotKept {} }
  }
}

fn open_if_any(path: Path) -> OpenFile? {
  if not io.exists(path) { return none }
  io.Folder.open_to_read(path).into_handle()
}

// This depends on how std works inside. The tree is the one folder in .partial-tree-of-NAME, beside
// `out`, and is still empty. If a save can't remove what an earlier one left there, it makes
// another of that name inside.
fn open_unfinished_tree(out: Path) -> OpenFile {
  name = out.name() else fail NotKept {}
  stage_name = ".partial-tree-of-".bytes + name.bytes
  :ok(above) = FileInfo.open_parent(out, :manage) else fail NotKept {}
  var stage = open_in(above, stage_name)
  while FileInfo.stat(stage.entry(stage_name), false) is :ok(_) {
    stage = open_in(stage, stage_name)
  }

  var found = open_subfolders(stage)
  tree = found.pop() else fail NotKept {}
  if not found.is_empty() or FileInfo.read_folder(tree) is not :ok([]) { fail NotKept {} }
  tree
}

fn open_subfolders(folder: OpenFile) -> List<OpenFile> {
  :ok(entries) = FileInfo.read_folder(folder) else fail NotKept {}
  var inner = List<OpenFile>()
  for entry in entries {
    :ok(found) = FileInfo.stat(folder.entry(entry.name), false) else fail NotKept {}
    if found.kind is :folder { inner.push(open_in(folder, entry.name)) }
  }

  inner
}

fn open_in(folder: OpenFile, name: [u8]) -> OpenFile {
  :ok(inner) = Disk.open(folder.entry(name), :manage, :private) else fail NotKept {}
  inner
}
