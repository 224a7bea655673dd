// How the environments and the ancestor are chosen, and which choices are refused.
import server/scenarios { run_command, write_file }
import ../main { expect_output, refusal, weather, with_tool }

const calm_and_b = "genes a b\nenvironment calm\n+3 a\nenvironment b\n+5 b\n"

test "peaks and climb take just one environment" with scenarios {
  with_tool(() => {
    write_file("m", weather)
    expect run_command("{each("peaks", "climb")} m -e calm,storm")
      == refusal(2, `there's no environment named "calm,storm"; the model has calm, storm`)
  })
}

test "outside a list, an empty name is just unknown" with scenarios {
  with_tool(() => {
    write_file("m", calm_and_b)
    expect run_command("{each("peaks", "climb")} m --environment=")
      == refusal(2, `there's no environment named ""; the model has calm, b`)
  })
}

test "a bad name anywhere in a list is refused before anything is printed" with scenarios {
  with_tool(() => {
    command = each("odds", "scores")
    for series in ["clean,antibiotic,acid", "acid,clean", "acid"] {
      expect run_command("{command} bacteria.txt -e {series}")
        == refusal(2, `there's no environment named "acid"; the model has clean, antibiotic`)
    }

    for series in ["", ",", "clean,", ",clean", "clean,,antibiotic"] {
      expect run_command("{command} bacteria.txt --environment={series}")
        == refusal(2, "--environment has an empty name: join the names with single commas")
    }
  })
}

test "a list that would give two columns one name is refused" with scenarios {
  with_tool(() => {
    write_file("m", "genes a b\nenvironment x\nenvironment b\n+2 a\nenvironment fitness\n+1 b")
    advice = "list each environment once, and rename any that has a gene's name"
    for (list, name) in [("x,x", "x"), ("x,fitness,x", "x"), ("x,b", "b"), ("b,x", "b")] {
      expect run_command("scores m -e {list}")
        == refusal(2, "two columns would be named \"{name}\": {advice}")
    }

    // None of these has two columns of one name.
    expect_output("scores m -e b", "a,b,fitness\n0,0,0\n1,0,2\n0,1,0\n1,1,2")
    expect_output("scores m -e fitness,x", "a,b,fitness,x\n0,0,0,0\n1,0,0,0\n0,1,1,0\n1,1,1,0")

    expect run_command("scores m -e x,x,y")
      == refusal(2, `there's no environment named "y"; the model has x, b, fitness`)

    write_file("m", calm_and_b)
    expect run_command("scores m -e calm,b")
      == refusal(2, "two columns would be named \"b\": {advice}")
  })
}

test "an ancestor that doesn't fit the model is refused" with scenarios {
  with_tool(() => {
    expect run_command("climb bacteria.txt --from pump,wall")
      == refusal(2, "--from: there's no gene named \"wall\"")
    expect run_command("climb bacteria.txt --from {each("0101", "010101", "01012", ",")}")
      == refusal(2, "--from: a pattern needs a 0 or a 1 for each gene, so 5 in all")
  })
}

test "a wrong ancestor is reported before a wrong environment" with scenarios {
  with_tool(() => {
    write_file("m", calm_and_b)
    expect run_command("{each("odds", "climb")} m -e calm,hail --from wall")
      == refusal(2, `--from: there's no gene named "wall"`)
  })
}

test "a gene that's named twice in an ancestor is still on" with scenarios {
  with_tool(() => {
    expect run_command("climb bacteria.txt --from pump,pump")
      == run_command("climb bacteria.txt --from 10000")
  })
}
