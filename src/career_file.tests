import system { FakeDisk }
import tasks
import ./career { Career }
import ./shift { Bookmark }

with Fs, Disk, FileInfo, FileControl = FakeDisk.new()

const first = Progress { seed: 1 }
const second = Progress { seed: 1, bookmark: Bookmark { outcomes: [:rated(84)] } }

fn reopen() -> Progress { open("career").1 }

test "any progress reads back as it was saved" (progress: Progress) {
  expect decode(encode(progress)) == progress
}

test "the longest career fits in half of the file" {
  longest = Progress {
    seed: u64.max_value(),
    career: Career().next(0, 1 << 56),
    bookmark: Bookmark { outcomes: List.filled(8, :wrecked(1 << 56)) },
    earlier_best: Int.max_value(),
  }

  expect heading.size + bytes.encode(longest).size < file_size / 2
}

test "a file is refused if any bit of it is changed, or if it's cut short or added to" {
  good = encode(second)
  for at in 0..good.size {
    problem = if at < heading.size { Problem.not_a_career } else { Problem.damaged }
    expect (decode(good[..at]) catch e {
      expect e == problem
      first
    }) == first

    for bit in 0..8 {
      var changed = copy good
      changed[at] ^= u8(1 << bit)
      expect (decode(changed) catch e {
        expect e == problem
        first
      }) == first
    }
  }

  Fs.files["career"] = good + [0]
  expect reopen() fails Problem.damaged
  expect Fs.files["career"] == good + [0]
}

test "a career is never created over another file" {
  Fs.files["career"] = []
  expect create("career", first) fails io.Error { reason: :exists, .. }
  expect Fs.files["career"].is_empty()
}

test "only one game has the file open, before a save and after it" {
  create("career", first)
  (file, _) = open("career")
  expect reopen() fails Problem.in_use
  file.save(first, second)
  expect reopen() fails Problem.in_use
  _ = take file
  expect reopen() == second
}

test "a save fails if the file has been removed or replaced, and writes nothing" {
  create("career", first)
  (file, _) = open("career")
  io.remove("career")
  expect file.save(first, second) fails io.Error { reason: :missing, .. }
  create("career", first)
  expect file.save(first, second) fails Problem.replaced
  expect reopen() == first
}

test "a save whose write or sync fails keeps the last good one" {
  create("career", first)
  (file, _) = open("career")
  Fs.failing_changes = [each(0, 1)]
  expect file.save(first, second) fails io.Error { .. }
  _ = take file
  expect Fs.files["career"] == encode(first)
  Disk.restart(each(0..4))
  expect reopen() == first
}

test "a save that's written only in part keeps the last good one" {
  create("career", first)
  (file, _) = open("career")
  Fs.max_file_size = each(0, 60, 511)
  expect file.save(first, second) fails io.Error { reason: :too_large, .. }
  expect Fs.files["career"] == encode(first)
}

test "a save that fails isn't undone over what was copied there meanwhile" {
  run_as_written()  // The copy has to come during the sync.
  create("career", first)
  (file, _) = open("career")
  copied = encode(Progress { seed: 77 })
  Fs.failing_syncs = 1
  _ = tasks.all(
    () => { expect file.save(first, second) fails io.Error { .. } },
    () => {
      while Fs.files["career"] == encode(first) { _ = tasks.sleep(0s) }
      expect Fs.files["career"] == encode(second)
      Fs.write_file("career", copied)
    },
  )

  expect Fs.files["career"] == copied
}

test "a power cut leaves the old save or the new, and the new once the save has returned" {
  create("career", first)
  (file, _) = open("career")
  Disk.power_loss_after = each(0..4)
  var is_saved = true
  file.save(first, second) catch _ { is_saved = false }
  _ = take file
  Disk.restart(each(0..10))
  found = reopen()
  expect found == second or (found == first and not is_saved)
}
