type Few = Int where 0 <= it < 5
data Update { file: Few, held: List<Few> }

fn plain(id: FileId, own: [Key]) -> Listing {
  Listing { id, own, is_dead_end: false, sketch: Sketch.of(own), tag: none }
}

fn holders(catalog: Catalog, key: Key, changed: FileId? = none) -> List<FileId> {
  var files = List<FileId>()
  catalog.each_holder(key, changed, file => files.push(file))
  files
}

test "it agrees with a plain list of pairs" (updates: List<Update>) {
  var catalog = Catalog.new(), pairs = List<(Key, FileId)>()
  for update in updates {
    held = Set.of(update.held.map(n => u64(n))).keys()
    catalog.enter(plain(update.file, held))
    pairs.retain(pair => pair.1 != update.file)
    for key in held { pairs.insert(0, (key, update.file)) }

    for n in 0..5 {
      own = catalog.listing(n).own
      expect own.reversed() == pairs.filter(pair => pair.1 == n).map(pair => pair.0)
      expect holders(catalog, u64(n)) == pairs.filter(pair => pair.0 == u64(n)).map(pair => pair.1)
    }
  }

  expect catalog.entries.size - catalog.vacant.size == pairs.size and catalog.entries.size <= 25
}

test "a lookup stops early, but older holders come back as newer ones go" {
  var catalog = Catalog.new()
  for file in 0..100 { catalog.enter(plain(file, [7])) }
  expect holders(catalog, 7) == List.filled_by(16, i => 99 - i)

  for file in 2..100 { catalog.enter(plain(file, [])) }
  expect holders(catalog, 7) == [1, 0]
}

test "a lookup turns to the oldest holders if the changed file is among the newest" {
  var catalog = Catalog.new()
  for file in 0..100 { catalog.enter(plain(file, [7])) }
  changed: FileId? = each(none, 0, 83, 84, 99)
  is_near = changed is some(file) and file >= 84
  expect holders(catalog, 7, changed) == List.filled_by(16, i => if is_near { i } else { 99 - i })
}

test "a listing comes back as it was entered, and a dead end's is kept apart" {
  is_dead_end = each(false, true)
  tag = twins.Tag { checksum: 5, base: 1 }
  entered = Listing { id: 3, own: [9, 7], is_dead_end, sketch: Sketch.of([7, 8, 9]), tag }
  var catalog = Catalog.new()
  catalog.enter(entered)

  found = catalog.listing(3)
  expect found.own == [9, 7] and found.is_dead_end == is_dead_end
  expect found.sketch.fingerprints == [7, 8, 9] and found.tag == tag
  expect holders(catalog, 7).is_empty() == is_dead_end
  expect listings.keys_to_search(Sketch.of([7])).flat_map(key => holders(catalog, key)) == [3]
  expect catalog.twin_groups(5, none) == [Group { member: 3, count: 1 }]
}
