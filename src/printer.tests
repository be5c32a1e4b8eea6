import server/scenarios { CommandResult, run_command }

// They fill the buffer several times, and some are too long for one write, or for the buffer.
fn sample_lines() -> List<Text> {
  sizes = [0, 10, atomic_write - 1, atomic_write, capacity - 1, 3, capacity + 1, capacity / 2]
  List.filled_by(2 * sizes.size, at => "{"{at % 10}".repeat(sizes[at % sizes.size])}\n")
}

fn print_samples() -> u8 {
  with_printer(
    _ => 1,
    () => {
      for line in sample_lines() { print(line) }
      u8(0)
    },
  )
}

test "however the two threads take turns, every line is written once, in order" with scenarios {
  scenarios.run(print_samples, autostart: false, () => {
    simulate(only: [], () => {
      expect run_command("") == CommandResult { stdout: sample_lines().join("") }
    })
  })
}
