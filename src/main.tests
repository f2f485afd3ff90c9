// The exit codes, and files that can't be read or written. end_to_end/ has the other runs of main.
import server/scenarios { CommandResult, run_command, start_command, write_file }
import ./end_to_end/helpers { expected_report, proposed, published, refusal, with_release }

test "the exit code says whether the release is breaking" with scenarios {
  with_release(published, proposed, () => {
    expect run_command("old new") == CommandResult { exit_code: 1, stdout: expected_report }
    expect run_command("new new")
      == CommandResult { stdout: "No breaking changes in 3 operations.\n" }
  })
}

test "a description that can't be read is refused, in either position" with scenarios {
  arguments = each("bad new", "old bad")
  with_release(published, proposed, () => {
    expect run_command(arguments) == refusal("bad: no such file or folder")
    write_file("bad", "")
    expect run_command(arguments) == refusal("bad:1:1: there are no operations")
    write_file("bad", "\ntype A = B")
    expect run_command(arguments) == refusal("bad:2:10: the type `B` isn't declared")
    write_file("bad", "type A = " + "list of ".repeat(5000))
    expect run_command(arguments)
      == refusal("bad: types are nested too deeply: give some of the inner ones names")
    write_file("bad", [u8(0xff)])
    expect run_command(arguments) == refusal("bad: it isn't UTF-8 text")
  })
}

test "a report that can't be written isn't taken for a pass" with scenarios {
  with_release(published, proposed, () => {
    process = start_command("new new")
    process.close_output()
    expect process.wait_for_exit(1m) == 2
  })
}
