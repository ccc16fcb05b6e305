import ./complaints { Diagnosis }
import ./example

fn trail(size: Str) -> Shoe {
  Shoe { style: "Trail", factory: "Porto", scale: "US", size, width: "D" }
}

fn described(shoe: Shoe, additions: [(Str, Str)] = []) -> List<Text> {
  catalog = example.catalog_with(additions)
  faults.of_shoe(catalog, shoe).map(fault => {
    Diagnosis { kind, subject, shared_molds } = complaints.diagnose(catalog, shoe, fault)
    words = [of_fault(catalog, shoe, fault)] + of_molds(catalog, shoe, shared_molds)
    "{kind.name} [{subject else ""}] {words.join("; ")}"
  })
}

test "names that the catalog doesn't know" {
  expect described(Shoe { ..trail("8"), style: "Clog" })
    == ["unknown_style [] Clog isn't in styles.csv"]
  expect described(Shoe { ..trail("8"), factory: "Hue" })
    == ["unknown_factory [] Hue isn't in factories.csv"]
  expect described(Shoe { ..trail("8"), width: "B" })
    == ["unknown_width [] Trail is only made in D, 2E"]
  expect described(trail("8.25")) == ["unknown_size [] US 8.25 isn't in sizes.csv"]
}

test "sizes that don't convert" {
  expect described(Shoe { ..trail("43.5"), scale: "EU" })
    == ["unconverted [] conversions.csv gives no US size"]
  expect described(Shoe { ..trail("42"), scale: "EU" }, [("conversions.csv", "EU,42,US,9")])
    == ["unconverted [] conversions.csv gives US 8.5 and US 9"]
}

test "positions without exactly one part" {
  expect described(Shoe { ..trail("10"), width: "2E" })
    == ["missing_part [insole] the parts list names none"]
  expect described(trail("8"), [("parts_lists.csv", "Trail,shank,8,8,D,NEW")])
    == ["missing_part [shank] NEW isn't in parts.csv"]
  expect described(trail("8"), [("parts_lists.csv", "Trail,insole,8,8,D,INSOLE-L")])
    == ["several_parts [insole] the parts list names INSOLE-L and INSOLE-S"]
}

test "fits that fail show their arithmetic" {
  sum = "misfit [trim] LAST-8-D length 268 - INSOLE-S length 267 = 1 mm"
  fit = "Trail,trim,last,length,insole,length"
  expect described(trail("8"), [("fits.csv", "{fit},1.25,2")]) == ["{sum}, but must be 1.25 to 2"]
  expect described(trail("8"), [("fits.csv", "{fit},10,")]) == ["{sum}, but must be at least 10"]
  expect described(trail("8"), [("fits.csv", "{fit},,0")]) == ["{sum}, but must be at most 0"]
}

test "fits that can't be tested name each missing dimension" {
  expect described(trail("8"), [("fits.csv", "Trail,ball,last,length,insole,ball,0,1")])
    == ["unmeasured [ball] INSOLE-S has no ball"]
  expect described(trail("8"), [("fits.csv", "Trail,ball,last,girth,insole,ball,0,1")])
    == ["unmeasured [ball] LAST-8-D has no girth, and INSOLE-S has no ball"]
}

test "missing tools name their part, unless the tool is the part" {
  expect described(Shoe { ..trail("10"), factory: "Leon" }) == [
    "missing_tooling [last] Leon lacks LAST-10-D",
    "missing_tooling [outsole] Leon lacks MOLD-10, for SOLE-10",
  ]
}

test "a shared mold is blamed in the size that it doesn't fit" {
  expect described(trail("9")) == []
  expect described(trail("9.5")) == [
    "shared_mold [last in outsole] SOLE-9 cavity_length 279.5 - LAST-9.5-D length 280.6 = -1.1 mm, "
      + "but must be 0 to 6; MOLD-9 serves US 9 to 9.5 in D, 2E",
  ]
}

// The faults of a size 8 with a shank that's too short, whose mold these other rows may use.
fn with_short_shank(rows: Str) -> List<Text> {
  described(trail("8"), [
    ("parts.csv", "K1,MOLD-K,\nK2,MOLD-K,"),
    ("factories.csv", "Porto,MOLD-K"),
    ("dimensions.csv", "K1,length,68"),
    ("fits.csv", "Trail,reach,last,length,shank,length,,150"),
    ("parts_lists.csv", "Trail,shank,8,8,D,K1\n{rows}"),
  ])
}

test "a mold is shared if any of its parts serves another size or width" {
  sum = "[reach] LAST-8-D length 268 - K1 length 68 = 200 mm, but must be at most 150"
  expect with_short_shank("") == ["misfit {sum}"]
  expect with_short_shank("Trail,shank,8,8,D,K1") == ["misfit {sum}"]
  expect with_short_shank("Trail,shank,8,8,2E,K1")
    == ["shared_mold {sum}; MOLD-K serves US 8 in D, 2E"]
  expect with_short_shank("Trail,shank,9,9,D,K2")
    == ["shared_mold {sum}; MOLD-K serves US 8, US 9 in D"]
}

test "a mold isn't said to serve a size in a width that it doesn't" {
  sum = "[reach] LAST-8-D length 268 - K1 length 68 = 200 mm, but must be at most 150"
  expect with_short_shank("Trail,shank,9,9,2E,K2")
    == ["shared_mold {sum}; MOLD-K serves US 8 in D; US 9 in 2E"]
  expect with_short_shank("Trail,shank,8.5,9,*,K2")
    == ["shared_mold {sum}; MOLD-K serves US 8 to 9 in D; US 8.5 to 9 in 2E"]
}

test "a mold that both parts come from is noted once" {
  expect described(trail("8"), [
    ("fits.csv", "Trail,self,outsole,cavity_length,outsole,cavity_length,1,"),
  ])
    == [
      "shared_mold [self] SOLE-8 cavity_length 273 - SOLE-8 cavity_length 273 = 0 mm, "
        + "but must be at least 1; MOLD-8 serves US 8 to 8.5 in D, 2E",
    ]
}

test "a mold isn't shared by its use in another position" {
  sum = "[reach] LAST-8-D length 268 - K1 length 68 = 200 mm, but must be at most 150"
  expect with_short_shank("Trail,insole,10,10,2E,K2") == ["misfit {sum}"]
}
