// The command's options and input, good and bad.
import server/scenarios { CommandResult, becomes_true, run_command, start_command }
import ./commands { events, with_tool }

test "--no-times leaves the time off each event, and changes nothing else" with scenarios {
  input = "buy a tan D05 3000 38.50\nbuy b lim D05 1000 38.40\nwait 250ms\ncancel b\n"
  with_tool(() => {
    timed = run_command("", input: input).stdout
    (_, some(statement)) = timed.cut_text("\n\n") else panic("there's no statement")
    expect run_command("--no-times", input: input)
      == CommandResult { exit_code: 0, stdout: "{events(timed).join("\n")}\n\n{statement}" }
  })
}

test "a bad option or a missing file exits with 2" with scenarios {
  with_tool(() => {
    for option in ["--slots 0", "--lot 0", "--pace 0s", "--band=-1", "--gather=-1s"] {
      expect run_command(option) is CommandResult { exit_code: 2, stdout: "", .. }
    }

    result = run_command("x")
    expect result.exit_code == 2
      and result.stderr == "block-orders: \"x\": no such file or folder\n"
  })
}

test "a fee that's out of range, too fine or has an exponent is a bad option" with scenarios {
  with_tool(() => {
    for percent in ["100.01", "100.0001", "-0.0001", "0.00001", "1e1", "1E-2", "1%", "nan", ""] {
      result = run_command("--no-times --fee={percent}", input: "buy a tan D05 100 38.50\n")
      expect result is CommandResult { exit_code: 2, stdout: "", .. }
      expect result.stderr.contains("--fee")
    }

    for dollars in ["-0.01", "0.001", "2e1", "2500E-2", "$25", "inf", ""] {
      result = run_command("--min-fee={dollars}")
      expect result is CommandResult { exit_code: 2, stdout: "", .. }
      expect result.stderr.contains("--min-fee")
    }

    for option in ["--fee 0", "--fee 0.0001", "--fee 100", "--min-fee 0", "--min-fee 0.01"] {
      expect run_command(option).exit_code == 0
    }
  })
}

test "orders are worked while the input is still open" with scenarios {
  with_tool(() => {
    process = start_command("--life 1h")
    process.type_text("buy a tan D05 100 0.01\n")
    expect becomes_true(1m, () => process.stdout().contains("order a filled"))

    process.type_text("cancel a\n")
    process.close_input()
    expect process.wait_for_exit(1m) == 0
    expect events(process.stdout()).last() == "order a not canceled: already finished"
  })
}

test "a bad line is reported, and the others are carried out" with scenarios {
  input = """
    buy a tan D05 15 1
    buy a tan D05 10 0.01

    buy a lim D05 10 1
    cancel b
    """
  with_tool(() => {
    result = run_command("--lot 10 --life 1h", input: input)
    expect result.exit_code == 1
    expect result.stderr.lines() == [
      "block-orders: line 1: the shares aren't a whole number of lots",
      "block-orders: line 4: an earlier order has that id",
      "block-orders: line 5: no order has that id",
    ]
    expect events(result.stdout).last()
      == "order a filled: 10 shares, cost 0.10, fee 0.00, 0 unfilled"
  })
}

test "an unknown line is told each kind of line that --help lists" with scenarios {
  with_tool(() => {
    (_, some(rest)) =
      run_command("--help").stdout.cut_text("as they arrive:\n") else panic("the help has no list")
    forms = rest.cut_text("\n  --").0.lines()
    refusal = run_command("", input: "sell a\n").stderr
    expect forms.size >= 4
    for form in forms { expect refusal.contains(form) }
  })
}

test "a run is counted to the last cent that fits, and one more is refused" with scenarios {
  input = """
    buy a tan D05 {Int.max_value() - 1} 0.01
    buy b tan D05 1 0.01
    buy c lim D05 1 0.01
    """
  with_tool(() => {
    is_free = each(true, false)
    result = run_command("--lot 1 --life 1h --fee {if is_free { 0 } else { 100 }}", input: input)
    fee = if is_free { "0.00" } else { "92233720368547758.07" }
    expect result.exit_code == 1
    expect result.stderr
      == "block-orders: line 3: the run's orders would be worth too much to count in cents\n"
    expect result.stdout.lines().last_items(3) == [
      "tan             D05     9223372036854775807  92233720368547758.07  {fee}         0",
      "all portfolios          9223372036854775807  92233720368547758.07  {fee}         0",
      "broker filled           9223372036854775807  92233720368547758.07  {fee}",
    ]
  })
}
