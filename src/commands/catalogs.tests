// Small catalogs of one style, Trail, for the tests of whole commands.
import server/scenarios { write_file }
import ../main { with_machine }

// The rows of each file, without its header.
pub data CatalogRows {
  sizes: List<Text>,
  conversions: List<Text>,
  parts: List<Text>,
  dimensions: List<Text> = [],
  factories: List<Text>,
  styles: List<Text>,
  parts_lists: List<Text>,
  fits: List<Text> = [],
}

pub fn with_catalog(rows: CatalogRows, scene: fn()) {
  with_machine(() => {
    write_rows("sizes.csv", "scale,sizes", rows.sizes)
    write_rows("conversions.csv", "from_scale,from_size,to_scale,to_size", rows.conversions)
    write_rows("parts.csv", "part,mold,other_tools", rows.parts)
    write_rows("dimensions.csv", "part,dimension,mm", rows.dimensions)
    write_rows("factories.csv", "factory,tools", rows.factories)
    write_rows("styles.csv", "style,scale,widths,required,optional", rows.styles)
    write_rows(
      "parts_lists.csv",
      "style,position,first_size,last_size,widths,part",
      rows.parts_lists,
    )
    write_rows(
      "fits.csv",
      "style,fit,first_position,first_dimension,second_position,second_dimension,min_mm,max_mm",
      rows.fits,
    )
    scene()
  })
}

fn write_rows(name: Str, header: Str, rows: [Text]) {
  write_file("catalog/{name}", "{header}\n{rows.join("\n")}")
}

// Trail has a last for each whole size, but for US 12 in 2E, and an outsole from one of two molds.
pub fn whole_sizes(factories: List<Text>) -> CatalogRows {
  CatalogRows {
    sizes: ["US,8;9;10;11;12", "EU,41;42;43;44"],
    conversions: ["EU,41,US,8", "EU,42,US,9", "EU,43,US,10"],
    parts: [
      "LAST-8,,LAST-8", "LAST-9,,LAST-9", "LAST-10,,LAST-10", "LAST-11,,LAST-11",
      "LAST-12,,LAST-12", "SOLE-8,MOLD-8,", "SOLE-10,MOLD-10,",
    ],
    factories,
    styles: ["Trail,US,D;2E,last;outsole,"],
    parts_lists: [
      "Trail,last,8,8,*,LAST-8", "Trail,last,9,9,*,LAST-9", "Trail,last,10,10,*,LAST-10",
      "Trail,last,11,11,*,LAST-11", "Trail,last,12,12,D,LAST-12", "Trail,outsole,8,9,*,SOLE-8",
      "Trail,outsole,10,12,*,SOLE-10",
    ],
  }
}

// These are for the factories of `whole_sizes`. Leon can build only US 8 and 9.
pub const leon = "Leon,MOLD-8;LAST-8;LAST-9"
pub const all_tools = "MOLD-8;MOLD-10;LAST-8;LAST-9;LAST-10;LAST-11;LAST-12"

const us_sizes: List<Text> = ["8", "8.5", "9", "9.5", "10", "10.5", "11", "11.5", "12"]
pub const all_lasts: Text = us_sizes.map(size => "LAST-{size}").join(";")

// Trail has a last for each half size, and Porto has every tool.
pub fn half_sizes(tools_at_leon: Str) -> CatalogRows {
  CatalogRows {
    sizes: ["US,{us_sizes.join(";")}", "EU,42;43;44;45"],
    conversions: ["EU,42,US,9", "EU,43,US,10", "EU,44,US,11", "EU,45,US,12"],
    parts: us_sizes.map(size => "LAST-{size},,LAST-{size}")
      + ["SOLE-8,MOLD-8,", "SOLE-10,MOLD-10,"],
    factories: ["Leon,{tools_at_leon}", "Porto,MOLD-8;MOLD-10;{all_lasts}"],
    styles: ["Trail,US,D;2E,last;outsole,"],
    parts_lists: us_sizes.map(size => "Trail,last,{size},{size},*,LAST-{size}")
      + ["Trail,outsole,8,9.5,*,SOLE-8", "Trail,outsole,10,12,*,SOLE-10"],
  }
}

// Trail has only an outsole, from one of three molds, and Porto has them all.
pub fn three_molds(tools_at_leon: Str) -> CatalogRows {
  CatalogRows {
    sizes: ["US,8;8.5;9;9.5;10;10.5;11", "EU,41;42;43;44;45"],
    conversions: ["EU,42,US,9"],
    parts: ["SOLE-8,MOLD-8,", "SOLE-9,MOLD-9,", "SOLE-10,MOLD-10,"],
    factories: ["Leon,{tools_at_leon}", "Porto,MOLD-8;MOLD-9;MOLD-10"],
    styles: ["Trail,US,D,outsole,"],
    parts_lists: [
      "Trail,outsole,8,8.5,*,SOLE-8", "Trail,outsole,9,9.5,*,SOLE-9",
      "Trail,outsole,10,11,*,SOLE-10",
    ],
  }
}

// Trail's outsole has to fit its last, and misses by 0.001 mm in US 9.5 and 10. EU 43 converts to
// two sizes, and EU 44 and UK 7 to none. Leon has the tools for only US 8 and 8.5.
pub fn close_fits() -> CatalogRows {
  CatalogRows {
    sizes: ["US,8;8.5;9;9.5;10", "EU,41;42;43;44", "UK,7;8"],
    conversions: ["EU,41,US,8", "EU,42,US,8.5", "EU,43,US,9", "EU,43,US,9.5", "US,8,UK,7"],
    parts: [
      "LAST-8,,LAST-8", "LAST-8.5,,LAST-8.5", "LAST-9,,LAST-9", "LAST-9.5,,LAST-9.5",
      "LAST-10,,LAST-10", "SOLE-8,MOLD-8,", "SOLE-9,MOLD-9,", "SOLE-10,MOLD-10,", "SHANK-A,,",
      "SHANK-B,,",
    ],
    dimensions: [
      "LAST-8,length,268", "LAST-8.5,length,272.2", "LAST-9,length,276.4", "LAST-9.5,length,280.6",
      "LAST-10,length,284.8", "SOLE-8,cavity,274", "SOLE-9,cavity,280.599",
      "SOLE-10,cavity,290.801",
    ],
    factories: [
      "Porto,MOLD-8;MOLD-9;MOLD-10", "Porto,LAST-8;LAST-8.5;LAST-9;LAST-9.5;LAST-10",
      "Leon,MOLD-8;LAST-8;LAST-8.5;LAST-9",
    ],
    styles: ["Trail,US,D,last;outsole,shank"],
    parts_lists: [
      "Trail,last,8,8,D,LAST-8", "Trail,last,8.5,8.5,D,LAST-8.5", "Trail,last,9,9,D,LAST-9",
      "Trail,last,9.5,9.5,D,LAST-9.5", "Trail,last,10,10,D,LAST-10", "Trail,outsole,8,8.5,*,SOLE-8",
      "Trail,outsole,9,9.5,*,SOLE-9", "Trail,outsole,10,10,*,SOLE-10",
    ],
    fits: ["Trail,seat,outsole,cavity,last,length,0,6"],
  }
}

// The same, but US 8 has no last, the one for 8.5 doesn't exist, 9 has two shanks, and the last for
// 10 has no length.
pub fn flawed_parts() -> CatalogRows {
  var rows = close_fits()
  rows.parts_lists = ["Trail,last,8.5,8.5,D,LAST-NEW"]
    + rows.parts_lists.filter(row => not row.starts_with("Trail,last,8"))
    + ["Trail,shank,9,10,*,SHANK-A", "Trail,shank,9,9,D,SHANK-B"]
  rows.dimensions.retain(row => not row.starts_with("LAST-10,"))
  rows
}
