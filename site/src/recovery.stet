// What a crash of the browser took is put back a moment after the page opens. Until that's done,
// the saved lesson may not be the newest.

pub type Progress = awaited | overdue | done

pub var progress = Progress.awaited

// Storage doesn't say when it has nothing to put back, but a read of any file waits its turn behind
// that, even if there's no such file. test/crash.mjs checks that it still does.
task wait_for_storage {
  _ = await Storage.get_file("any")
  @progress = :done
}

task stop_waiting {
  run while @progress == :awaited

  await sleep(5s)
  @progress = :overdue
}
