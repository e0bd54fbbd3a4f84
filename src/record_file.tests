import sim
import system { FakeDisk, FakeEnv }
import tasks
import ./records { Win }

const file = "/state/one-ledge-too-few/records"

fn environment(variables: [(Text, Text)]) -> FakeEnv {
  var env = FakeEnv.new()
  for (name, value) in variables { env.vars[name] = value }
  env
}

with Env = environment([("XDG_STATE_HOME", "/state"), ("HOME", "/home/ann")]),
  Log = system.FakeLog.new(),
  Fs, Disk, FileInfo, FileControl = FakeDisk.new()

// Each pair is a wild night's number and its time in seconds.
fn records_of(times: [(Int, Int)]) -> Records {
  var records = Records.new()
  for (number, seconds) in times {
    records.add(:wild(number), Win { time: 1s * seconds, stars: 3 })
  }

  records
}

test "there are no records at first, and looking for them writes nothing" {
  expect load() == Records.new() and Fs.changes_tried == 0
}

test "a save keeps the better time for each night" {
  _ = save(records_of([(1, 12), (2, 30), (3, 40)]))
  best = records_of([(1, 12), (2, 25), (3, 40), (4, 50)])
  expect save(records_of([(1, 15), (2, 25), (4, 50)])) == best
  expect load() == best and Fs.files.keys() == [file]
}

test "the records are under the home folder if XDG_STATE_HOME is unset or empty" {
  variables: List<(Text, Text)> = each([], [("XDG_STATE_HOME", "")])
  with Env = environment(variables + [("HOME", "/home/ann")]) {
    expect save(records_of([(1, 12)])) == records_of([(1, 12)])
  }

  expect Fs.files.keys() == ["/home/ann/.local/state/one-ledge-too-few/records"]
}

test "a relative XDG_STATE_HOME is taken from the working folder" {
  Env.vars["XDG_STATE_HOME"] = "state"
  expect save(records_of([(1, 12)])) == records_of([(1, 12)])
  expect Fs.files.keys() == ["state/one-ledge-too-few/records"]
}

test "with no folder to use, nothing is read or written" {
  with Env = FakeEnv.new() {
    expect load() is none and save(records_of([(1, 12)])) is none
  }

  expect Fs.changes_tried == 0
}

test "records that are cut short or have any bit changed can't be read, and are left untouched" {
  _ = save(records_of([(1, 12), (999, 30)]))
  whole = copy Fs.files[file]
  var damaged = List.filled_by(whole.size, size => copy whole[..size])
  damaged.push(whole + [0])
  damaged.push(List.filled(whole.size, u8(0)))
  for bit in 0..8 * whole.size {
    var flipped = copy whole
    flipped[bit / 8] ^= u8(1) << (bit % 8)
    damaged.push(flipped)
  }

  changes = Fs.changes_tried
  for contents in damaged {
    Fs.files[file] = contents
    expect load() is none and save(records_of([(1, 10)])) is none
    expect Fs.files[file] == contents and Fs.changes_tried == changes
  }
}

test "records that may not be read are left untouched" {
  _ = save(records_of([(1, 12)]))
  Fs.denied = [file]
  expect load() is none and save(records_of([(2, 10)])) is none
  Fs.denied = []
  expect load() == records_of([(1, 12)])
}

test "whichever step of a save fails, what it says is saved outlasts a power cut" {
  (old_records, new_records) = (records_of([(1, 12)]), records_of([(1, 12), (2, 20)]))
  _ = save(old_records)
  Fs.failing_changes = [each(0..12)]
  reported = save(records_of([(2, 20)]))
  Fs.failing_changes = []
  Disk.restart(each(0..5))
  expect load() == new_records or (load() == old_records and reported == old_records)
}

test "a power cut at any step of a save leaves the old records or the new" {
  old_records = records_of(each([], [(1, 12)]))
  if not old_records.best.is_empty() { _ = save(old_records) }
  Disk.power_loss_after = each(0..14)
  new_records = records_of([(1, 10), (2, 20)])
  _ = save(new_records)
  Disk.restart(each(0..10))
  expect load() == old_records or load() == new_records

  // Nothing that was left behind stops the next one.
  expect save(new_records) == new_records
}

test "copies that save at the same time lose nothing" {
  copies = [records_of([(1, 12), (2, 20)]), records_of([(1, 15), (3, 30)]), records_of([(2, 18)])]
  simulate(only: [], () => {
    sim.set_max_delay(20ms)
    _ = tasks.map(copies, mine => save(mine))
  })

  expect load() == records_of([(1, 12), (2, 18), (3, 30)])
}

test "anything but a file in the records' place isn't opened" {
  io.make_folders(file)
  expect load() is none and save(records_of([(1, 12)])) is none
  expect Fs.read never called
}

test "a file in the folder's place isn't taken for having no records" {
  Fs.files["/state/one-ledge-too-few"] = []
  expect load() is none and save(records_of([(1, 12)])) is none
}

test "a time for every night can be saved" {
  var records = records_of(List.filled_by(999, index => (index + 1, 100_000)))
  for number in 0..6 { records.add(:named(number), Win { time: 40ms, stars: 3 }) }
  expect save(records) == records and load()?.total_stars() == 3015
}
