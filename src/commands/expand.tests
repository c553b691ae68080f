// Printing or saving one edition's text.
import server/scenarios { CommandResult, read_file, run_command, write_file }
import ../helpers { page }
import ../main { copies, with_tool }

test "expand prints or saves one edition" with scenarios {
  with_tool(() => {
    for (name, text) in copies {
      expect run_command("expand page.src {name}") == CommandResult { stdout: text }
      expect run_command("expand page.src {name} -o page") == CommandResult {}
      expect read_file("page") == text
    }
  })
}

test "expand drops a line that has only an empty tag, unless that's beside another" with scenarios {
  with_tool(() => {
    write_file(
      "page.src",
      page(
        `edition,country/uk,uk/us,us/---/`
          + `A./  {}/{if country = uk}{}/B./{end}/p {{ color: green }`
      ),
    )
    expect run_command("expand page.src uk")
      == CommandResult { stdout: page(`A.//B./p { color: green }`) }
  })
}

test "expand fills in an edition's values" with scenarios {
  with_tool(() => {
    write_file(
      "page.src",
      """
        edition,format,$name,$price,$phone
        paper,print,Garden,£48,0800 111 222
        web,digital,\{end} & \{$price},"$1,200",
        ---
          \{$name}
        \{if format = print}
        Call \{$phone}.
        \{end}
        Pay \{$price}, not \{\{$price}.

        """,
    )
    expect run_command("expand page.src web")
      == CommandResult { stdout: "  \{end} & \{$price}\nPay $1,200, not \{$price}.\n" }
  })
}
