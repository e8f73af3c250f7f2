import system { FakeDisk }
import /share/instruction { Instruction }
import ./served

with Fs, Disk, FileInfo, FileControl = FakeDisk.new()

test "answers count toward the same limits as scripts" {
  now = Clock.monotonic()
  var unfinished = Unfinished()
  (max_entries, max_weight) = each((10, 100), (2, 1000))
  unfinished.entries.set_limits(max_entries, max_weight)

  var script = Script()
  script.add(Instruction { size: 1 })
  Fs.files["files/db"] = [0]
  purpose = Purpose {
    member: "ann",
    name: "db",
    version: served.open("files", "db").version,
    old_size: 0,
  }

  delivery = Frozen.of(
    Delivery(
      Rounds { ticket: none, purpose, attempt: :first, coding: :plain },
      script,
      "0".repeat(64),
    )
  )
  unfinished.remember(delivery, now)

  for number in 0..2 {
    expect unfinished.entries.size() == number + 1
    rounds = Rounds { ticket: number.hex(32), purpose, attempt: :first, coding: :plain }
    expect not unfinished.begin_rounds(rounds, now)
    for block_size in [256, 64] {
      unfinished.add_to_answer(rounds, block_size, List.filled(25, u8(1)), now)
    }
  }

  expect unfinished.look_up(delivery.ticket, now) is none and unfinished.entries.size() == 2
}
