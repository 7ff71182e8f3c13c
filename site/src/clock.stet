// The time by this device, for reminders. The server decides who counts as silent.
pub var now = Clock.now()

task tick {
  loop {
    await sleep(15s)
    @now = Clock.now()
  }
}
