// The example's catalog, for tests to start from.
import ./catalog { Catalog }
import ./catalog_files
import ./sheets { Sheet }

pub const catalog_files_by_name = embed "../example/catalog/"

// Reads the example, with each of these lines added to the file that's named beside it.
pub fn catalog_with(additions: [(Str, Str)]) -> Catalog {
  catalog_files.read(name => {
    (_, bytes) = catalog_files_by_name.first_where(file => file.0 == name)
      else panic("the example has every file")
    added = additions.filter(addition => addition.0 == name).map(addition => addition.1)
    Sheet { name, text: bytes.utf8_lossy() + added.join("\n") }
  })
}
