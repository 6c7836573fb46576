// Options, input and output.
import server/scenarios { run_command, start_command, write_file }
import ./tool { output_of, refusal, run, with_tool }

with scenarios

test "the help shows --link, --near and --names" {
  expect output_of("--help").contains("\n  {each("--link", "--near N", "--names")} ")
}

test "an unknown notation is a wrong option" { expect run("canyon --to lab").exit_code == 2 }

test "a missing file can't be read" { expect run("x") == refusal(2, `"x": no such file or folder`) }

test "a file that isn't UTF-8 can't be read" {
  with_tool(() => {
    write_file("binary", [u8(0xff)])
    expect run_command("binary") == refusal(2, "the palette isn't UTF-8 text")
  })
}

test "a reader that goes away ends the tool with 141" {
  with_tool(() => {
    process = start_command("canyon")
    process.close_output()
    expect process.wait_for_exit(1m) == 141
  })
}
