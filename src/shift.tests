import system { FakeDisk }

with Fs, Disk, FileInfo, FileControl = FakeDisk.new()

// The file only grows, so a roster that lacks a task's pager is older than the one that it loaded.
test "a reload that's slow to finish doesn't undo a later one" {
  with Shift = InUse(roster.parse("")), Reloads = one_at_a_time() {
    simulate(only: [], () => {
      _ = tasks.map_index(3, i => {
        Fs.files.get_or_insert("roster.txt", []).extend("{i} sam\n")
        _ = reload("roster.txt")
        expect Shift.roster().attendants.has("{i}")
      })
    })

    expect Shift.roster().attendants.size == 3
  }
}
