// These tests run the real main on a simulated machine.
import server/scenarios { CommandResult, read_file, read_file_bytes, run_command, write_file }
import ./samples { catalan, stairs }
import ./screen { Screen }
import ./viewer { Movie }

const one = "f(n) = n; f(1)"

fn with_tool(scene: fn()) {
  scenarios.run(
    main,
    autostart: false,
    files: [("stairs", "{stairs}\nways(6)\n"), ("one", one)],
    scene,
  )
}

// Answers and exit codes.

test "a formula comes from a file or from standard input" with scenarios {
  with_tool(() => {
    from_file = run_command("stairs")
    expect from_file.exit_code == 0
      and from_file.stderr.starts_with("ways(6) = 13\nBoth runs agree.")
    expect run_command("--ask ways(6)", input: stairs) == from_file
  })
}

test "a formula with no answer exits with 1" with scenarios {
  with_tool(() => {
    circular = run_command("", input: "f(n) = f(n); f(2)")
    expect circular.exit_code == 1 and circular.stderr.ends_with("f(2) → f(2)\n")
    expect run_command("stairs --max-calls 10").exit_code == 1
    expect run_command("stairs --max-digits 1").exit_code == 1
  })
}

test "the summary gives the answer and the work saved, or says why the runs gave up"
    with scenarios {
  (options, text, exit_code, words) = each(
    (
      "",
      "C(n, k) = C(n - 1, k - 1) + C(n - 1, k); C(n, 0) = 1; C(n, n) = 1; C(5, 2)",
      0,
      "Remembering made 13 calls against 19, and opened 11 boxes against 19.",
    ),
    (
      "",
      "f(n) = 0^0 + (n mod −5) × sum(d for d = 1 to n, if n mod d = 0), if 0 < n ≤ 12; "
        + "f(n) = 0 otherwise; f(12)",
      0,
      "f(12) = -83",
    ),
    (
      "--max-calls 50",
      "f(0) = 1; f(n) = f(n - 1) + f(n - 2); f(5)",
      1,
      "Both runs gave up after 50 calls.",
    ),
  )

  with_tool(() => {
    ran = run_command("-o out.svg {options}", input: text)
    expect ran.exit_code == exit_code and ran.stdout == "" and ran.stderr.contains(words)
  })
}

test "the Catalan numbers stop at a remainder, and don't come to 24" with scenarios {
  with_tool(() => {
    ran = run_command("-o out.svg", input: "C(0) = 1; C(n) = (4n - 2) / (n + 1) * C(n - 1); C(5)\n")
    reason = "C(4) divides with a remainder. Multiply first, or write // to round down."
    expect ran == CommandResult { exit_code: 1, stderr: "C(5) has no answer\n{reason}\n" }

    svg = read_file("out.svg") else panic("no picture was saved")
    expect Screen(Movie(svg), 1_000_000).footer() == ["C(5) has no answer", reason]
  })
}

test "// rounds down, and / answers where it's exact" with scenarios {
  (text, answer) = each(
    ("f(1) = -7 // 2; f(n) = 10 + f(n // 2); f(100)", "f(100) = 56"),
    ("C(0) = 1; C(n) = (4n - 2) * C(n - 1) / (n + 1); C(5)", "C(5) = 42"),
  )

  with_tool(() => {
    ran = run_command("-o out.svg", input: text)
    expect ran.exit_code == 0 and ran.stdout == "" and ran.stderr.starts_with("{answer}\n")
  })
}

test "mod is answered where it can be read in only one way, and % is anywhere" with scenarios {
  (text, answer) = each(
    ("x(0) = 7; x(n) = (5x(n - 1) + 3) mod 16; x(4)", "x(4) = 11"),
    ("x(0) = 7; x(n) = 5x(n - 1) + 3 % 16; x(4)", "x(4) = 4843"),
    (
      "f(n) = sum(-k mod 4 + k % 3 + (k mod 5) for k = 1 to n + 1 if k mod 2 = 1); f(8)",
      "f(8) = 25",
    ),
  )

  with_tool(() => {
    ran = run_command("-o out.svg", input: text)
    expect ran.exit_code == 0 and ran.stdout == "" and ran.stderr.starts_with("{answer}\n")
  })
}

test "formulas with ranges are answered, stopped or refused" with scenarios {
  prices = [1, 5, 8, 9, 10, 17, 17, 20]
  rods = List.filled_by(8, at => "price({at + 1}) = {prices[at]}; ").join("")
    + "best(n) = max(price(k) + best(n - k) for k = 1 to n)"
  fewest = "fewest(0) = 0; fewest(n) = 1 + min(fewest(n - c) for c = 1 to 5 if c > 1 and c <= n)"
  (text, exit_code, words) = each(
    (
      "{catalan}; C(5)",
      0,
      "Remembering made 31 calls against 243, and opened 6 boxes against 243.",
    ),
    (
      "{catalan}; C(100)",
      0,
      "C(100) = 896519947090131496687170070074100632420837521538745909320\n",
    ),
    ("best(0) = 0; {rods}; best(8)", 0, "best(8) = 22\n"),
    ("sum(n) = 1 + product(sum(k) for k = 0 to n - 1); sum(4)", 0, "sum(4) = 1807\n"),
    (
      "{rods}; best(8)",
      1,
      "best(8) has no answer\nbest(0) takes the max of nothing. Is a stopping case missing?\n",
    ),
    (
      "{fewest}; fewest(7)",
      1,
      "fewest(7) has no answer\nfewest(1) takes the min of nothing. Is a stopping case missing?\n",
    ),
    ("f(0) = 1; f(n) = sum(f(k) for k = 0 to n); f(3)", 1, "f(1) → f(1)\n"),
    (
      "t(n) = sum(k for k = 1 to n); f(n) = t(n) + t(n + 1); f(1000)",
      1,
      "f(1000) didn't finish\nt(1001) has a range of more than 1,000 values.\n",
    ),
    ("f(n) = sum(n for n = 1 to 3); f(2)", 2, "n is already in use"),
  )

  with_tool(() => {
    ran = run_command("-o out.svg", input: text)
    expect ran.exit_code == exit_code and ran.stdout == "" and ran.stderr.contains(words)
  })
}

// Mistakes in what was typed.

test "bad input exits with 2" with scenarios {
  with_tool(() => {
    expect run_command("missing")
      == CommandResult { exit_code: 2, stderr: "boxes: \"missing\": no such file or folder\n" }
    expect run_command("", input: "f(n) = k") == CommandResult {
      exit_code: 2,
      stderr: "boxes: line 1: k isn't on the left side\n  f(n) = k\n         ^\n",
    }

    expect run_command("stairs --max-calls 0").exit_code == 2
  })
}

test "2^2n and 12 / 2n are refused, and not guessed at" with scenarios {
  with_tool(() => {
    expect run_command("-o out.svg", input: "f(n) = 2^2n; f(3)\n") == CommandResult {
      exit_code: 2,
      stderr: "boxes: line 1: add brackets to show what's meant\n  f(n) = 2^2n; f(3)\n           ^\n",
    }

    for text in ["f(n) = 12 / 2n; f(3)\n", "f(n) = 12 / -2(n + 1); f(2)\n"] {
      ran = run_command("-o out.svg", input: text)
      expect ran.exit_code == 2 and ran.stdout == "" and ran.stderr.contains("add brackets")
    }

    expect read_file("out.svg") is none
  })
}

test "mod as a textbook writes it is refused, and not guessed at" with scenarios {
  (before, after) = each(
    ("x(0) = 7; x(n) = 5x(n - 1) + 3 ", "mod 16; x(4)"),
    ("f(n) = sum(k for k = 1 to n if k = 1 ", "mod 2); f(9)"),
  )

  with_tool(() => {
    message = "boxes: line 1: add brackets to show what's meant"
    expect run_command("-o out.svg", input: "{before}{after}\n") == CommandResult {
      exit_code: 2,
      stderr: "{message}\n  {before}{after}\n  {" ".repeat(before.size)}^\n",
    }

    expect read_file("out.svg") is none
  })
}

test "a rule that an otherwise would hide is refused" with scenarios {
  letter = each("n", "m")
  with_tool(() => {
    text = "f(n, 0) = 1 otherwise; f({letter}, 0) = 2 if {letter} > 1; f(3, 0)"
    message = "boxes: line 1: an earlier rule already covers this case"
    expect run_command("-o out.svg", input: "{text}\n")
      == CommandResult { exit_code: 2, stderr: "{message}\n  {text}\n  {" ".repeat(23)}^\n" }
  })
}

// Options for the picture.

test "--speed and --loop change the timing" with scenarios {
  with_tool(() => {
    expect run_command("stairs").stdout.contains("begin='900ms'")
    expect run_command("stairs --speed 2 --loop").stdout.contains("begin='show.begin+450ms'")
    expect run_command("stairs --speed 0").exit_code == 2
  })
}

test "--max-shown changes what's drawn, and not what's counted" with scenarios {
  with_tool(() => {
    (whole, short) = (run_command("stairs"), run_command("stairs --max-shown 2"))
    expect short.stdout.contains("Skipping ahead") and not whole.stdout.contains("Skipping ahead")
    expect short.stderr == whole.stderr
  })
}

test "a title about 6 stairs doesn't head the answer for 10" with scenarios {
  with_tool(() => {
    text = "# How many ways are there to climb 6 stairs?\n{stairs}\nways(6)"
    svg = run_command("--ask ways(10)", input: text).stdout
    expect svg.contains("<title>What is ways(10)?</title>") and not svg.contains("6 stairs")
  })
}

// Saving the picture and the key.

test "the picture is printed, or saved with --out" with scenarios {
  with_tool(() => {
    printed = run_command("stairs").stdout
    expect printed.starts_with("<svg ") and printed.ends_with("</svg>\n")
    expect run_command("stairs -o out.svg").stdout == ""
    expect read_file("out.svg") == printed
    expect run_command("stairs -o missing/out.svg").exit_code == 3
  })
}

test "--table /dev/stdout prints the key" with scenarios {
  (options, text, exit_code, words, key) = each(
    (
      "",
      "{stairs}; ways(6)",
      0,
      "Remembering made 11 calls against 25",
      "ways(6)\nways(1) = 1\nways(0) = 1\nways(2) = 2\nways(3) = 3\nways(4) = 5\nways(5) = 8\n"
        + "ways(6) = 13\n",
    ),
    (
      "--ask 'paths(2, 1)'",
      "paths(x, y) = paths(x - 1, y) + paths(x, y - 1); paths(x, y) = 1 if x = 0 or y = 0; paths(3, 3)",
      0,
      "paths(2, 1) = 3",
      "paths(2, 1)\npaths(0, 1) = 1\npaths(1, 0) = 1\npaths(1, 1) = 2\npaths(2, 0) = 1\n"
        + "paths(2, 1) = 3\n",
    ),
    (
      "--max-shown 1 --max-calls 50",
      "{catalan}; C(5)",
      0,
      "From scratch it would take 243",
      "C(5)\nC(0) = 1\nC(1) = 1\nC(2) = 2\nC(3) = 5\nC(4) = 14\nC(5) = 42\n",
    ),
    (
      "",
      "f(-1) = -7; f(n) = f(n - 1) * 10^10; f(1)",
      0,
      "f(1) = -700000000000000000000",
      "f(1)\nf(-1) = -7\nf(0) = -70000000000\nf(1) = -700000000000000000000\n",
    ),
    (
      "",
      "price(1) = 1; price(2) = 5; best(0) = 0; best(n) = max(price(k) + best(n - k) for k = 1 to n); best(3)",
      1,
      "No rule covers price(3)",
      "best(3)\nprice(1) = 1\nbest(0) = 0\nbest(1) = 1\nprice(2) = 5\nbest(2) = 5\n",
    ),
    (
      "",
      "A(0, n) = n + 1; A(m, 0) = A(m - 1, 1); A(m, n) = A(m - 1, A(m, n - 1)); A(1, 1)",
      0,
      "No call was repeated, so there was nothing to save.",
      "A(1, 1)\nA(0, 1) = 2\nA(1, 0) = 2\nA(0, 2) = 3\nA(1, 1) = 3\n",
    ),
    (
      "--max-digits 4",
      "f(0) = 2; f(n) = f(n - 1)^2; f(5)",
      1,
      "f(4) makes a number with more digits than --max-digits allows.",
      "f(5)\nf(0) = 2\nf(1) = 4\nf(2) = 16\nf(3) = 256\n",
    ),
  )

  with_tool(() => {
    ran = run_command("-o out.svg --table /dev/stdout {options}", input: text)
    expect ran.exit_code == exit_code and ran.stderr.contains(words)
    expect ran.stdout == "Answers for {key}"
  })
}

test "saving a key changes neither the picture nor the summary" with scenarios {
  command = each("stairs", "stairs --max-shown 2", "stairs --max-calls 9", "one --ask f(-2)")
  with_tool(() => {
    expect run_command("{command} --table key.txt") == run_command(command)
  })
}

test "a mistake in the formula saves no key" with scenarios {
  with_tool(() => {
    expect run_command("--table key.txt", input: "f(n) = k; f(1)").exit_code == 2
    expect read_file("key.txt") is none
  })
}

test "a key that can't be written exits with 3, and leaves the picture and the summary"
    with scenarios {
  command = each("stairs", "stairs --max-calls 9")
  with_tool(() => {
    plain = run_command(command)
    expect run_command("{command} --table missing/key.txt") == CommandResult {
      exit_code: 3,
      stdout: plain.stdout,
      stderr: "{plain.stderr}boxes: \"missing/key.txt\": no such file or folder\n",
    }
  })
}

test "a key that can't be written leaves a picture that was saved to a file" with scenarios {
  with_tool(() => {
    before = read_file("stairs")
    ran = run_command("stairs -o out.svg --table missing/key.txt")
    expect ran.exit_code == 3 and ran.stdout == "" and ran.stderr.contains("ways(6) = 13")
    expect read_file("out.svg") == run_command("stairs").stdout and read_file("stairs") == before
  })
}

test "no key is saved if the picture isn't" with scenarios {
  with_tool(() => {
    expect run_command("one -o missing/out.svg --table key.txt").exit_code == 3
    expect run_command("one -o stairs --table key.txt").exit_code == 2
    expect read_file("key.txt") is none
  })
}

test "if the key and the picture would go to the same place, neither is saved" with scenarios {
  options = each(
    "-o both.svg --table both.svg",
    "-o both.svg --table ./both.svg",
    "--table /dev/stdout",
    "-o /dev/stdout --table /dev/stdout",
    "-o /dev/fd/1 --table /dev/stdout",
    "--table /dev/fd/1",
    "-o /dev/stderr --table /dev/fd/2",
  )

  before: Text? = each(none, "", "<svg", "Answers for f(1)\n")
  with_tool(() => {
    if before is some(text) { write_file("both.svg", text) }
    ran = run_command(options, input: "{stairs}; ways(6)\n")
    expect ran.exit_code == 2 and ran.stdout == "" and read_file("both.svg") == before
    expect ran.stderr.contains("the table and the picture need different files")
  })
}

// Saving never replaces a formula.

test "the formula's own file is never overwritten" with scenarios {
  with_tool(() => {
    before = read_file("stairs")
    expect run_command("stairs -o ./stairs").exit_code == 2
    expect read_file("stairs") == before
  })
}

test "a key never replaces the formula's own file" with scenarios {
  with_tool(() => {
    for name in ["one", "stairs"] {
      before = read_file(name)
      ran = run_command("{name} -o out.svg --table ./{name}")
      expect ran.exit_code == 2 and ran.stdout == ""
      expect ran.stderr.contains("--table is the formula's own file")
      expect read_file(name) == before and read_file("out.svg") is none
    }
  })
}

test "a formula that's piped in isn't replaced by its picture" with scenarios {
  with_tool(() => {
    text = "f(0) = 1; f(n) = n * f(n - 1); f(5)\n"
    write_file("formula.txt", text)
    ran = run_command("-o formula.txt", input: text)
    expect ran.exit_code == 2 and ran.stdout == "" and ran.stderr.contains("isn't a picture")
    expect read_file("formula.txt") == text
  })
}

test "what may be replaced is never a formula" with scenarios {
  with_tool(() => {
    for text in ["", "<svg", "<svg(n) = n\n{one}", "<svg>\n{one}", run_command("one").stdout] {
      expect run_command("--ask f(1)", input: text).exit_code == 2
    }
  })
}

// The files that a picture replaces.

// Only the last of these is the start of a picture.
const openings: List<Text> = [
  "",
  "<",
  "<sv",
  "<SVG",
  " <svg",
  "\u{FEFF}<svg",
  "# <svg\nf(n) = n",
  "<?xml ",
  "<svg",
]

test "--out replaces a file just if it's empty or begins as a picture does" (
  rest: List<u8>,
  is_piped: Bool,
) with scenarios {
  with_tool(() => {
    for before in openings.flat_map(opening => [concat([opening]), concat([opening, rest])]) {
      write_file("out.svg", before)
      ran = run_command(if is_piped { "-o out.svg" } else { "one -o out.svg" }, input: one)
      if before.is_empty() or before.starts_with("<svg") {
        expect ran.exit_code == 0 and read_file("out.svg") == run_command("one").stdout
      } else {
        expect ran.exit_code == 2 and ran.stdout == "" and ran.stderr.contains("isn't a picture")
        expect read_file_bytes("out.svg") == before
      }
    }
  })
}

// The files that a key replaces.

test "running again replaces the earlier key, even one with no answers" with scenarios {
  with_tool(() => {
    for (question, answer) in [("ways(6)", "13"), ("ways(10)", "89"), ("ways(2)", "2")] {
      ran = run_command("stairs -o out.svg --table key.txt --ask {question}")
      expect ran.exit_code == 0
        and ran.stdout == ""
        and ran.stderr.contains("{question} = {answer}")
      key = read_file("key.txt") else panic("no key was saved")
      expect key.starts_with("Answers for {question}\n")
        and key.ends_with("\n{question} = {answer}\n")
    }

    expect run_command("stairs --table key.txt --max-calls 1").exit_code == 1
    expect read_file("key.txt") == "Answers for ways(6)\n"
    expect run_command("one --table key.txt").exit_code == 0
    expect read_file("key.txt") == "Answers for f(1)\nf(1) = 1\n"
  })
}

test "a key for another formula is replaced" with scenarios {
  with_tool(() => {
    write_file("key.txt", "Answers for g(-1, 20)\ng(-1, 20) = 19\n")
    ran = run_command("stairs -o out.svg --table key.txt")
    expect ran.exit_code == 0 and ran.stdout == "" and ran.stderr.contains("ways(6) = 13")
    expect read_file("key.txt") is some(key) and key.starts_with("Answers for ways(6)\n")
  })
}

test "notes that begin as a key does, or a key saved with CR LF, are left as they are"
    with scenarios {
  notes = each(
    "Answers for homework 3\n1. 13\n2. 89\n",
    "Answers for ways(6) and ways(7)\nways(6) = 13\nways(7) = 21\n",
    "Answers for ways(1)\r\nways(1) = 1\r\n",
  )

  with_tool(() => {
    write_file("notes.txt", notes)
    ran = run_command("stairs -o out.svg --table notes.txt")
    expect ran.exit_code == 2 and ran.stdout == "" and ran.stderr.contains("isn't an answer key")
    expect read_file("notes.txt") == notes and read_file("out.svg") is none
  })
}

fn check_key_saved_over(before: [u8], is_replaced: Bool) {
  write_file("key.txt", before)
  ran = run_command("--table key.txt", input: one)
  if is_replaced {
    expect ran.exit_code == 0 and read_file("key.txt") == "Answers for f(1)\nf(1) = 1\n"
  } else {
    expect ran.exit_code == 2 and ran.stdout == "" and ran.stderr.contains("isn't an answer key")
    expect read_file_bytes("key.txt") == before
  }
}

// Says whether a key could have this first line. It shares no code with the program.
fn could_head_a_key(line: [u8]) -> Bool {
  call = line.strip_prefix("Answers for ")?.strip_suffix(")")?.utf8() else return false
  (name, some(numbers)) = call.cut('(') else return false
  is_name = name.get(0) is some(first)
    and first.is_letter()
    and name.bytes.all(byte => byte.is_letter() or byte.is_digit() or byte == '_')
    and name is not "min" | "max" | "if" | "otherwise" | "and" | "or" | "mod"
  is_name and numbers.split_text(", ").all(number => {
    digits = number.trim_prefix("-")
    number == "0"
      or (digits.get(0) is some('1'..='9') and digits.bytes.all(byte => byte.is_digit()))
  })
}

fn check_key_saved_over_any(before: [u8]) {
  check_key_saved_over(before, before.is_empty() or could_head_a_key(before.cut('\n').0))
}

test "--table replaces a file just if it's empty or has a key's first line" (rest: List<u8>)
    with scenarios {
  starts: List<Text> = [
    "",
    one,
    "<svg",
    "Answers for",
    "# Answers for f(1)",
    "Answers for ",
    "Answers for f(1)",
    "Answers for f(1)\n",
  ]

  with_tool(() => {
    for before in starts.flat_map(start => [concat([start]), concat([start, rest])]) {
      check_key_saved_over_any(before)
    }
  })
}

test "a key with a slip in its first line is replaced just if a key could have that line"
    with scenarios {
  key = "Answers for g_2(-10, 0)\ng_2(-10, 0) = 1\n"
  slip =
    each("", " ", "\n", "\r", "\u{FEFF}", "0", "7", "x", "é", "-", "−", "+", ",", ")", ";", "#")
  with_tool(() => {
    for at in 0..=key.cut('\n').0.size {
      for end in [at, at + 1] {
        check_key_saved_over_any(concat([key[..at], slip, key[end..]]))
      }
    }
  })
}

test "a first line that only reads as a question isn't a key's" with scenarios {
  question = each("f()", "f(n)", "f(1) = ?", "f(1) = 1", "f(n) = n; f(1)", "f(1,000)", "max(1, 2)")
  with_tool(() => check_key_saved_over("Answers for {question}\n", is_replaced: false))
}

test "a key is replaced however long its first line is" with scenarios {
  with_tool(() => {
    question = "f(-{"9".repeat(100_000)})"
    expect run_command("--table key.txt", input: "f(n) = 1; {question}").exit_code == 0
    check_key_saved_over(read_file("key.txt") else panic("no key was saved"), is_replaced: true)
  })
}
