// Programs that are given with --asm, and their mistakes.
import server/scenarios { CommandResult }
import ../main { gcd_example, refusal, run_program, sum_to_ten, with_tool }
import ../report
import ../sample_texts { mark }

test "assembly is run, and a mistake in it is refused" with scenarios {
  with_tool(() => {
    expect run_program(
      "set r1 10\nadd r2 r2 r1\naddi r1 -1\njnz r1 01\nstore r2 [r0]\nhalt",
      "--asm",
    ) == run_program(sum_to_ten)
    expect run_program("halt\n0000", "--asm")
      == refusal("line 2: expected an instruction, but found 0000")
    expect run_program("# nothing\n", "--asm") == refusal("the program is empty")
  })
}

test "assembly with labels and consts runs as its hex does, in every view" with scenarios {
  text = """
    # greatest common divisor
            const r1 1071
            const r2 0x1CE
    again:  less r3 r1 r2
            jnz r3 smaller
            sub r1, r1, r2
            jz r0 again
    smaller:
            jz r1 done
            sub r2 r2 r1
            jnz r2 04
    done:or r1 r1 r2
            halt

    """
  stdout = """
    halted at 0c, after 60 instructions
    r1 = 21
    r2 = 21
    r3 = 1

    self-timed  1,612 ns, with 34 stale instructions dropped
    clocked     4,408 ns, in 116 cycles of 38 ns
    speedup     2.73
    additions   25, with a mean longest carry chain of 22.0 bits out of 32

    """
  with_tool(() => {
    expect run_program(text, "--asm --show summary") == CommandResult { stdout }
    for view in report.View.all {
      expect run_program(text, "--asm --show {view.name}")
        == run_program(gcd_example, "--hex --show {view.name}")
    }
  })
}

test "assembly may have a byte-order mark, any line ends and a label at its end" with scenarios {
  text = "{mark}const r1 0\r\nconst r2 256 # two\rconst\tr3\t0x10000\nconst r4 -1\n"
    + "addi r4 -128\njz r1 end\nillegal c121\nend:"
  stdout = """
    fault: ran past the end at 0d, after 13 instructions
    r2 = 256
    r3 = 65536
    r4 = 4294967167

    self-timed  198 ns, with 2 stale instructions dropped
    clocked     950 ns, in 25 cycles of 38 ns
    speedup     4.80
    additions   1, with a mean longest carry chain of 1.0 bits out of 32

    """
  with_tool(() => {
    expect run_program(text, "--asm --show summary") == CommandResult { exit_code: 1, stdout }
  })
}

test "an undefined label is reported only if there's no other mistake" with scenarios {
  with_tool(() => {
    expect run_program("jz r0 nowhere\r\n# too big for set\r\nset r1 256\r\nbogus\r\n", "--asm")
      == refusal("line 3: expected a number from 0 to 255 (for others, use const), but found 256")
    expect run_program("Loop: addi r1 1\njnz r1 loop\njz r1 gone\nhalt\n", "--asm")
      == refusal("line 2: the label loop isn't defined")
  })
}

test "a const that doesn't fit is refused on its line" with scenarios {
  with_tool(() => {
    expect run_program("halt\n" + "const r1 -1\n".repeat(64), "--asm")
      == refusal("line 65: with this const, the program has more than 256 instructions")
  })
}

test "a mistake comes before a long word that follows it" with scenarios {
  with_tool(() => {
    expect run_program("halt\napend r1 {"0".repeat(100)}\n", "--asm")
      == refusal("line 2: expected an instruction, but found apend")
  })
}

test "a message gives the code of a character that can't be seen" with scenarios {
  with_tool(() => {
    expect run_program("set r1 1\n{mark}halt\n", "--asm")
      == refusal("line 2: expected an instruction, but found \"{mark}halt\"; U+FEFF is not ASCII")
  })
}
