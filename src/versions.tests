import system { Disk, FakeDisk }
import ./example

with Fs, Disk, FileInfo, FileControl = FakeDisk.new()

test "a link that's switched just while a file is opened is noticed" {
  for (name, bytes) in example.catalog_files_by_name {
    Fs.write_file("old/{name}", bytes)
    Fs.write_file("new/{name}", bytes)
  }

  file_details.make_symlink("old", "current")
  expect read_catalog("current") == example.catalog_with([])

  Disk.open.answer_next(:ok(io.open("new/sizes.csv").into_handle()))
  expect read_catalog("current") fails CatalogChanged { .. }
}
