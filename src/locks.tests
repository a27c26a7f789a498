test "reads holders and nested waiters, and passes over leases" {
  locks = parse_table("""
    1: FLOCK  ADVISORY  WRITE 15 fe:00:99 0 EOF
    1: -> FLOCK  ADVISORY  READ 18 fe:00:99 0 EOF
    2: POSIX  ADVISORY  READ 28 fe:00:7 0 4
    2:  -> OFDLCK ADVISORY  WRITE -1 fe:00:7 2 3
    3: LEASE  ACTIVE    READ 30 fe:00:8 0 EOF
    """)
  device: (u64, u64) = (0xfe, 0)
  expect locks.held == [
    Lock { kind: :flock, is_exclusive: true, pid: 15, device, inode: 99 },
    Lock { kind: :posix, is_exclusive: false, pid: 28, device, inode: 7, last_byte: 4 },
  ]
  expect locks.requests == [
    Lock { kind: :flock, is_exclusive: false, pid: 18, device, inode: 99 },
    Lock {
      kind: :open_file,
      is_exclusive: true,
      pid: -1,
      device,
      inode: 7,
      first_byte: 2,
      last_byte: 3,
    },
  ]
}

test "a lock's file is its device and its number" {
  expect parse_lock("1: FLOCK  ADVISORY  WRITE 15 103:0a:99 0 EOF")?.file()
    == LockedFile { device: (0x103, 0xa), inode: 99 }
}

test "locks conflict by family, mode and range" {
  writer = Lock { kind: :posix, is_exclusive: true, pid: 1, inode: 7, first_byte: 5, last_byte: 9 }
  reader = Lock { ..writer, is_exclusive: false }
  expect writer.conflicts_with(reader) and reader.conflicts_with(writer)
  expect not reader.conflicts_with(reader)
  expect writer.conflicts_with(Lock { ..writer, kind: :open_file })
  expect not writer.conflicts_with(Lock { ..writer, kind: :flock })

  byte = each(3..12)
  expect writer.conflicts_with(Lock { ..writer, first_byte: byte, last_byte: byte })
    == (5 <= byte <= 9)
}
