// Reads one version of the catalog from a folder that someone may be changing meanwhile.
import file_details
import io
import system { FileTime }
import unix { Metadata }
import ./catalog { Catalog }
import ./catalog_files
import ./sheets { Sheet }

pub data CatalogChanged { folder: Text }

// What tells one version of a file from another. A copy can put `modified` back, but not `changed`.
data Stamp { device: Int, inode: Int, size: Int, modified: FileTime, changed: FileTime }

// This has an entry for each of the catalog's files. One that can't be reached has no stamp.
type Version = Map<Text, Stamp?>

pub fn read_catalog(folder: Path) -> Catalog {
  version = version_of(folder)
  catalog_files.read(name => {
    file = io.open("{folder}/{name}")
    bytes = file.read_all()

    // The open file's own stamp shows a link that was switched, and has since been switched back.
    if stamp_of(file_details.metadata_of(file)) != version[name] or version_of(folder) != version {
      fail CatalogChanged { folder: "{folder}" }
    }

    Sheet { name, text: bytes.into_text() else fail file.error(:not_utf8) }
  }) catch failure {
    // What looks like a mistake in the catalog may have come from the change.
    if version_of(folder) != version { fail CatalogChanged { folder: "{folder}" } }
    fail failure
  }
}

fn version_of(folder: Path) -> Version {
  Map.of(catalog_files.file_names, name => {
    // Reading the file will say what's wrong, once those before it have been read.
    found = file_details.metadata("{folder}/{name}", follow: true) catch _ { none }
    (name, found.map(metadata => stamp_of(metadata)))
  })
}

fn stamp_of(metadata: Metadata) -> Stamp {
  Metadata { device, inode, size, modified, changed, .. } = metadata
  Stamp { device, inode, size, modified, changed }
}
