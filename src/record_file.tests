import ./fleet_file
import ./record { Acknowledgment, Offer }

const example: [u8] = embed "../example/settings.json"

// T1 has confirmed its first message, and the others haven't answered.
fn sample() -> Record {
  fleet = fleet_file.parse(example)
  var record = Record.new()
  _ = record.prepare(fleet, Moment.epoch())
  record.acknowledge(fleet, Acknowledgment { terminal: "T1", version: 1, answer: :applied })
  record
}

test "a record with any bit changed, or with its end lost, is never read as another" {
  record = sample()
  saved = encode(record)
  expect decode(saved) == record
  for at in 0..saved.size {
    for bit in 0..8 {
      var damaged = copy saved
      damaged[at] ^= u8(1 << bit)
      expect decode(damaged) is none
    }

    // Losing just the checksum and the mark leaves the record whole.
    expect decode(saved[..at]) == if at == saved.size - 12 { some(record) } else { none }
  }
}

test "a forgotten terminal takes at most 100 bytes besides its id" {
  var record = sample()
  size = encode(record).size
  id = "x".repeat(each(1, 1_000))
  for leap in 1..=each(1, 10_000) {
    record.reserve(Offer { terminal: id, version: leap * 1_000_000 })
  }

  expect record.forget(id)
  expect encode(record).size <= size + id.size + 100
}
