test "with 1 GB, the shares are those that README.md and NOTES.md give" {
  expect Shares.of(slots: 3_072, memory_limit: 1 << 30) == Shares {
    writes_per_queue: 768,
    bytes_per_project: 128 << 20,
    bytes_of_batches: 128 << 20,
    bytes_of_long_changes: 128 << 20,
    lobby: lobby.Limits { places: 1_536, bytes: 64 << 20 },
  }
}

expect Shares.of(3_072, memory_limit: none) == Shares.of(3_072, memory_limit: 2 << 30)
expect large_body_size(65_536) == 0 and large_body_size(65_537) == 65_537
