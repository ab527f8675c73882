import file_trees
import system { FakeDisk, Fs }
import unix { FakeProcess, Process }

with Fs, Disk, FileInfo, FileControl = FakeDisk.new(), Process = FakeProcess.new()

test "a folder that's made or changed during a save isn't replaced" {
  if each(false, true) { file_details.make_folder("books", 0o755) }
  options = system.TreeOptions { max_total_bytes: 0, mode: 0o666, allow_empty_target: true }
  expect file_trees.save_tree_with("books", options, _ => {
    tree = pass_on("books")
    io.make_folders("books")
    file_details.chmod("books", 0o700)
    confirm_and_restrict("books", tree)
  }) fails NotKept {}

  expect file_details.metadata("books", follow: false)?.mode == 0o700
}
