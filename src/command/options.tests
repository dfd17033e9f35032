// The help, the delays, the limit and the choice of a format.
import server/scenarios { run_command }
import ../main { refusal, run_program, run_without_program, sum_to_ten, with_tool }
import ../delays { Delays }
import ../program { Program }
import ../report

fn help() -> Text { run_command("--help").stdout }

test "the help has --asm, --init and --until" with scenarios {
  with_tool(() => {
    expect help().contains("\n  --asm ") and help().contains("\n  --init ")
    expect help().contains("\n  --until TARGET ")
  })
}

test "each delay's option sets that delay" with scenarios {
  timing = Delays {
    fetch: 3,
    decode: 5,
    execute: 7,
    write: 11,
    carry: 13,
    memory: 17,
    handshake: 19,
    branch: 230,
  }

  options =
    "--fetch 3 --decode 5 --execute 7 --write 11 --carry 13 --memory 17 --handshake 19 --branch 230"
  var expected = List<u8>()
  _ = report.run(Program.load(sum_to_ten), timing, 100, none, :table, text => expected.extend(text))
  with_tool(() => {
    expect run_program(sum_to_ten, options).stdout.bytes == expected
  })
}

test "bad delays are refused" with scenarios {
  with_tool(() => {
    expect run_without_program("--fetch 0") == refusal("--fetch must be 1 to 1000000 (see --help)")
    expect run_without_program("--carry -1") == refusal("--carry must be 0 to 1000000 (see --help)")
  })
}

test "the limit is a million by default, and may be from 1 to ten billion" with scenarios {
  with_tool(() => {
    expect help()
      .contains("stop after this many instructions (1 to 10000000000) (1000000 by default)\n")
    expect run_program([0, 0], "--limit 10000000000").exit_code == 0
    for limit in [0, 10_000_000_001] {
      expect run_without_program("--limit {limit}")
        == refusal("--limit must be 1 to 10000000000 (see --help)")
    }
  })
}

test "a program has only one format" with scenarios {
  with_tool(() => {
    expect run_program("halt", "--asm --hex")
      == refusal("--asm can't be used with --hex (see --help)")
  })
}
