type Few = Int where 0 <= it < 5
data Listing { file: Few, held: List<Few> }

fn holders(catalog: Catalog, fingerprint: Fingerprint) -> List<FileId> {
  var files = List<FileId>()
  catalog.each_holder(fingerprint, file => files.push(file))
  files
}

test "it agrees with a plain list of pairs" (listings: List<Listing>) {
  var catalog = Catalog.new(), pairs = List<(Fingerprint, FileId)>()
  for listing in listings {
    held = Set.of(listing.held.map(n => u64(n))).keys()
    catalog.set(listing.file, held, Sketch.of([]))
    pairs.retain(pair => pair.1 != listing.file)
    for fingerprint in held { pairs.insert(0, (fingerprint, listing.file)) }

    for n in 0..5 {
      expect catalog.held(n).reversed() == pairs.filter(pair => pair.1 == n).map(pair => pair.0)
      expect holders(catalog, u64(n)) == pairs.filter(pair => pair.0 == u64(n)).map(pair => pair.1)
    }
  }

  expect catalog.entries.size - catalog.vacant.size == pairs.size and catalog.entries.size <= 25
}

test "a lookup stops early, but older holders come back as newer ones go" {
  var catalog = Catalog.new()
  for file in 0..100 { catalog.set(file, [7], Sketch.of([])) }
  expect holders(catalog, 7) == List.filled_by(16, i => 99 - i)

  for file in 2..100 { catalog.set(file, [], Sketch.of([])) }
  expect holders(catalog, 7) == [1, 0]
}

test "a lookup turns to the oldest holders if the changed file is among the newest" {
  var catalog = Catalog.new(), files = List<FileId>()
  for file in 0..100 { catalog.set(file, [7], Sketch.of([])) }
  changed: FileId? = each(none, 0, 83, 84, 99)
  catalog.each_holder_far_from(changed, 7, file => files.push(file))
  is_near = changed is some(file) and file >= 84
  expect files == List.filled_by(16, i => if is_near { i } else { 99 - i })
}
