test "some volumes are lost, with every record in them, and plenty survives" {
  for seed in 0..50 {
    (archive, key) = generate(u64(seed))
    lost = archive.volumes.filter(volume => not volume.survives)
    expect archive.volumes.size == 150 and 5 <= lost.size <= 45
    expect archive.records.size >= 150
    expect key.subjects.size == archive.records.sum(record => record.entries.size)

    for volume in lost {
      shelf =
        archive.records.filter(it => it.register == volume.register and it.parish == volume.parish)
      expect shelf.all(record => record.year < volume.from or record.year > volume.to)
    }
  }
}

test "records aren't numbered in order of date" {
  (archive, _) = generate(1)
  expect not archive.records.map(record => record.year).is_sorted()
}

test "any seed makes an archive" (seed: u64) {
  (archive, _) = generate(seed)
  expect not archive.records.is_empty()
}
