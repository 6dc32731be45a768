import server/scenarios { CommandResult, read_file, run_command }
import ./helpers { refusal, with_program }

test "bad moduli are refused before the run" with scenarios {
  with_program("print r0", () => {
    expect run_command("run p -m 4,9,10") == refusal("the moduli 4 and 10 share the factor 2")
    for word in ["1", "0", "-3", "2147483648", "five", ""] {
      expect run_command("run p -m 7,{word}")
        == refusal("a modulus is an integer from 2 to 2147483647, and '{word}' isn't")
    }
  })
}

test "the lanes are auto or a number in range, and any other word is refused" with scenarios {
  with_program("print r0", () => {
    for word in ["Auto", "automatic", "count", "0", "-3", "65537", "1.5", "9".repeat(20), ""] {
      expect run_command("run p --lanes={word}")
        == refusal("--lanes must be auto or a number from 1 to 65536 (see --help)")
    }

    expect run_command("run p --lanes 0").exit_code == 2
  })
}

test "lanes are refused with moduli, and auto with a trace" with scenarios {
  with_program("print r0", () => {
    for options in ["--lanes 2 --moduli 3,5", "--lanes auto --moduli 7,11,13"] {
      expect run_command("run p {options}")
        == refusal("give --moduli or --lanes, but not both (see --help)")
    }

    expect run_command("run p --lanes auto --trace")
      == refusal("give --lanes auto or --trace, but not both (see --help)")
    expect run_command("run p --lanes 2 --trace").exit_code == 0
  })
}

test "an option that's given twice is refused, in either form" with scenarios {
  with_program("print r0", () => {
    cases: List<(Str, Str)> = [
      ("run p -m 7 -m 11 -m 13", "--moduli"),
      ("run p -m 6,9 -m 251", "--moduli"),
      ("run --moduli=7 p -m7", "--moduli"),
      ("run p --lanes auto -n 3", "--lanes"),
      ("run p -n 3 --lanes 3", "--lanes"),
      ("run p --trace --trace", "--trace"),
      ("run p -t -n 3 --trace", "--trace"),
      ("run p -tt", "--trace"),
      ("run p -ttn3", "--trace"),
      ("asm source -o a --out b", "--out"),
      ("asm source -o a -o a", "--out"),
    ]

    for (command, option) in cases {
      expect run_command(command) == refusal("{option} was given twice (see --help)")
    }

    expect read_file("a") is none and read_file("b") is none

    // A file's name isn't an option.
    expect run_command("asm source -o-tt") == CommandResult {}
    expect run_command("run -tn3 -- -tt").exit_code == 0
  })
}

// The options come from the help, so a new one is covered too.
test "no option can be repeated" with scenarios {
  command = each("run p", "asm source")
  with_program("print r0", () => {
    help = run_command("{command} --help").stdout
    options =
      help.lines().filter(line => line.trim().starts_with("-") and not line.contains("--help"))
    expect not options.is_empty()
    for option in options {
      // This is like "-m, --moduli LIST", or "-t, --trace".
      words = option.trim().cut_text("  ").0.words().map(word => word.trim_suffix(","))
      names = words.filter(word => word.starts_with("-"))
      value = if names.size < words.size { "7" } else { "" }
      for first in names {
        expect run_command("{command} {first} {value}").exit_code == 0
        for second in names {
          expect run_command("{command} {first} {value} {second} {value}")
            == refusal("{names[names.size - 1]} was given twice (see --help)")
        }
      }
    }
  })
}

test "the help describes auto, and doesn't offer to repeat an option" with scenarios {
  with_program("print r0", () => {
    ran = run_command("run --help")
    expect ran.exit_code == 0 and ran.stderr == ""
    expect ran.stdout.contains("with auto, the fewest") and not ran.stdout.contains("repeated")
  })
}
