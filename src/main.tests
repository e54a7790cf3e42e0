// These tests run the real main on a simulated machine.
import server/scenarios { becomes_true, run_command, start_command }

fn with_game(scene: fn()) { scenarios.run(main, autostart: false, scene) }

fn transcript(input: Str) -> Text {
  ran = run_command("--seed 1", input: input)
  expect ran.exit_code == 0 and ran.stderr == ""
  ran.stdout
}

test "each prompt is a whole line, printed before the game waits" with scenarios {
  // The first of these games opens with a wobble.
  (options, prompt) = each(
    ("--seed 1", "(y)es, (p)romise, (n)o or (c)all it?\n"),
    ("--seed 12", "(y)es, (p)romise or (n)o?\n"),
  )

  with_game(() => {
    process = start_command(options)
    expect becomes_true(1s, () => process.stdout().ends_with("or (l)et go?\n"))
    process.type_text("h\n")
    expect becomes_true(1s, () => process.stdout().ends_with(prompt))
    process.type_text("quit\n")
    expect process.wait_for_exit(1s) == 0
  })
}

test "the end of the input is the same as quitting" with scenarios {
  with_game(() => {
    expect transcript("l y\n") == transcript("l y\r\nquit\nl y\n")
  })
}

test "a mistake costs nothing, and the question is asked again" with scenarios {
  with_game(() => {
    text = transcript("pardon\n\ny\nhelp\nl\nh\nn\n")
    expect text.count("too out of breath") == 2
    expect text.count("Hands first") == 1
    expect text.count("HABITS:") == 2
    expect text.count("Now it needs an answer") == 1
    expect text.count("--- 2 of 5") == 1 and not text.contains("--- 3 of 5")
  })
}

test "help says that he's put back on the seat" with scenarios {
  with_game(() => {
    expect transcript("help\n").replace("\n", " ").count("you're put back on the seat") == 2
  })
}

test "help explains calling, and says that fakers improve but have tells" with scenarios {
  with_game(() => {
    text = transcript("help\n").replace("\n", " ")
    expect text.count("CALLING:") == 2 and text.count("Fakers improve, but each has a tell.") == 2
  })
}

test "help explains the flask" with scenarios {
  with_game(() => {
    expect transcript("help\n").count("TEA: your flask has one swig in it") == 2
  })
}

test "he can't hold on without the puff" with scenarios {
  with_game(() => {
    text = transcript("h y\n".repeat(20))
    expect text.contains("Puff 0 [.....] honking")
    expect text.contains("Holding on would take 1 puff. (t)ea, or (l)et go?\nYour legs decline.")
    expect not text.contains("brakes at the bench")
  })
}

test "a seed that isn't a number is refused" with scenarios {
  with_game(() => {
    expect run_command("--seed soon").exit_code == 2
    expect run_command("--help").stdout.contains("--seed N")
  })
}

test "a seed can be any number that fits in 64 bits, and no other" with scenarios {
  with_game(() => {
    largest = run_command("--seed 18446744073709551615", input: "quit\n")
    expect largest.exit_code == 0
    expect largest.stdout.lines().last()
      == "To have this afternoon over again, use --seed 18446744073709551615."

    for seed in ["18446744073709551616", "-1"] {
      refused = run_command("--seed {seed}", input: "quit\n")
      expect refused.exit_code == 2 and refused.stdout == ""
      expect refused.stderr.contains("--seed is out of range")
    }
  })
}

test "he can read the rules again, and quit before anyone has had a go" with scenarios {
  with_game(() => {
    ran = run_command("--seed 12", input: "?\nq\n")
    expect ran.exit_code == 0 and ran.stdout.count("HABITS:") == 2
    expect ran.stdout.count("Not that I ever got a go.") == 3
    expect ran.stdout.contains("the title of Human Stabilizer.")
  })
}

const readme: [u8] = embed "../README.md"

test "the example in README.md runs as shown" with scenarios {
  example = readme.utf8()?.split_text("```").get(1) else panic("the example is in a fence")
  typed = example.lines().filter_map(line => line.strip_prefix("> "))
  printed = example.lines().filter(line => not line.starts_with("> "))
  expect typed.size == 3 and readme.contains("Run `tmp/main --seed 12`")

  with_game(() => {
    ran = run_command("--seed 12", input: typed.join("\n"))
    expect ran.stdout.contains(printed.join("\n"))
  })
}
